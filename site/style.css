@import "stet/look";

@palette { color: #1d6b60; gray: warm }

:root {
  --radius: 12px;
  --font-size: 0.9375rem;
  --font-heading: "Iowan Old Style", "Palatino Linotype", Palatino, Georgia, serif;
  --wall: light-dark(#f6ecd9, #1d1916);
  --paper: light-dark(#fffcf4, #2a2520);
  --rule: light-dark(#e6d8bd, #453c33);
  --good: light-dark(#176b4a, #7fdcb0);
  --bad: light-dark(#b3261e, #ff9d94);
  --caution: light-dark(#85560a, #ecc477);
  --gold: #f2b632;
  --felt: #1d5750;
  --ink: #33262b;
}

html {
  background: var(--wall);
}

h1, h2, h3 {
  font-family: var(--font-heading);
  margin: 0;
}

p {
  margin: 0;
}

.rumor-party { --rumor: #ff8fb1 }
.rumor-cake { --rumor: #ffd84d }
.rumor-gift { --rumor: #7fd0ff }
.rumor-fib { --rumor: #c9b3ff }

@media (prefers-reduced-motion: reduce) {
  *, ::before, ::after {
    animation: none !important;
    transition: none !important;
  }
}

/* The card for a win, a leak or a dead end. */
.verdict {
  padding: 0.9rem 1rem;
  border-radius: var(--radius);
  background: color-mix(in srgb, var(--tone) 6%, var(--paper));
  box-shadow: 0 0 0 2px var(--tone), 0 8px 18px -8px rgb(60 30 0 / 0.45);
  animation: arrive 0.35s cubic-bezier(0.2, 1.3, 0.5, 1);
}

.verdict h3 { font-size: 1.2rem; color: var(--tone) }

.verdict footer {
  display: flex;
  align-items: center;
  justify-content: space-between;
  gap: 0.75rem;
}

@keyframes arrive {
  from { scale: 0.92; opacity: 0 }
}

dialog { background: var(--paper) }

.dialog-header {
  display: flex;
  align-items: center;
  justify-content: space-between;
}

.dialog-header h2 { font-size: 1.5rem }
