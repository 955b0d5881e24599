.piece { transition: opacity 0.4s }
.bystander { opacity: 0.4 }

.pose {
  transform-origin: 0 40px;
  transition: rotate 0.35s cubic-bezier(0.3, 1.6, 0.6, 1);
}

.shocked { animation: shudder 0.12s 6 }
.delighted { animation: hop 0.55s calc(var(--order) * 70ms) 4 }

text {
  fill: #fdf4df;
  stroke: #123a35;
  stroke-width: 3;
  stroke-linejoin: round;
  paint-order: stroke;
  font: 700 14px var(--font-heading);
  text-anchor: middle;
}

.gap { fill: black; stroke: black; stroke-width: 7 }

/* A phone draws the drawer small, so its writing has to be larger. */
@media (max-width: 30rem) {
  text { font-size: 18px }
  .piece :global(.token) { scale: 1.12 }
}

.badge-known, .badge-leaked { animation: pop 0.35s ease-out }

@keyframes pop {
  from { scale: 1.5 }
}

@keyframes shudder {
  25% { translate: -3px 0 }
  75% { translate: 3px 0 }
}

@keyframes hop {
  40% { translate: 0 -7px }
}
