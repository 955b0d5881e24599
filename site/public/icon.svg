<svg xmlns="http://www.w3.org/2000/svg" viewBox="0 0 32 32">
  <rect width="32" height="32" rx="7" fill="#1d5750"/>
  <path d="M14 20h4l1 12h-6z" fill="#f3c655"/>
  <ellipse cx="16" cy="13" rx="8.5" ry="10" fill="#f3c655"/>
  <path d="M11 12q1.5 2 3 0M18 12q1.5 2 3 0M14 17q2 2 4 0" fill="none" stroke="#33262b" stroke-width="1.4" stroke-linecap="round"/>
</svg>
