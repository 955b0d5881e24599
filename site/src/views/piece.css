.lean {
  transform-origin: 0 40px;
  transition: rotate 0.35s cubic-bezier(0.3, 1.6, 0.6, 1);
}

text {
  fill: #fdf4df;
  stroke: #123a35;
  stroke-width: 3;
  stroke-linejoin: round;
  paint-order: stroke;
  font: 700 14px var(--font-heading);
  text-anchor: middle;
}

.badge-known, .badge-leaked { animation: pop 0.35s ease-out }

@keyframes pop {
  from { scale: 1.5 }
}
