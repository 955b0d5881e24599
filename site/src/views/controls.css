.controls {
  display: flex;
  flex-wrap: wrap;
  align-items: center;
  justify-content: space-between;
  gap: 0.5rem;
}

dl { display: flex; gap: 0.6rem; margin: 0 }
dt { font-size: 0.75rem; color: var(--muted-foreground); white-space: nowrap }
dd { margin: 0; font: 700 1.9rem/1 var(--font-heading); font-variant-numeric: lining-nums tabular-nums }
.target { padding-left: 0.6rem; border-left: 1px solid var(--rule) }

.buttons { display: flex }

button {
  flex-direction: column;
  gap: 0.2rem;
  height: auto;
  min-width: 3rem;
  padding: 0.45rem 0.3rem;
  font-size: 0.75rem;
}

button :global(svg) { width: 1.3rem; height: 1.3rem }
