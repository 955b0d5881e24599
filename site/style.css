@import "stet/look";

@palette { color: #1d6b60; gray: warm }

:root {
  --radius: 12px;
  --font-heading: "Iowan Old Style", "Palatino Linotype", Palatino, Georgia, serif;
  --wall: light-dark(#f6ecd9, #1d1916);
  --paper: light-dark(#fffcf4, #2a2520);
  --rule: light-dark(#e6d8bd, #453c33);
  --good: light-dark(#176b4a, #7fdcb0);
  --bad: light-dark(#b3261e, #ff9d94);
  --gold: #f2b632;
  --felt: #1d5750;
  --ink: #33262b;
}

html {
  background: var(--wall);
}

h1, h2, h3 {
  font-family: var(--font-heading);
  margin: 0;
}

p {
  margin: 0;
}

.rumor-party { --rumor: #ff8fb1 }
.rumor-cake { --rumor: #ffd84d }
.rumor-gift { --rumor: #7fd0ff }
.rumor-fib { --rumor: #c9b3ff }

@media (prefers-reduced-motion: reduce) {
  *, ::before, ::after {
    animation: none !important;
    transition: none !important;
  }
}
