.stars, .stars span { display: inline-flex }
.stars { color: color-mix(in srgb, var(--muted-foreground) 45%, transparent) }
.stars :global(svg) { width: var(--star-size, 1rem); height: var(--star-size, 1rem); stroke-width: 1.5 }
.earned { color: #a8740a; animation: twinkle 0.4s calc(var(--order) * 140ms) backwards }
.earned :global(svg) { fill: var(--gold) }

@keyframes twinkle {
  from { scale: 0; rotate: -90deg }
  70% { scale: 1.25 }
}
