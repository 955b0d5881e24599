.masthead {
  --portrait-size: clamp(1.9rem, 6vw, 2.5rem);
  display: flex;
  align-items: center;
  gap: 0.6rem;
  padding: 0.5rem max(0.75rem, 50vw - 35.5rem);
  border-bottom: 1px solid var(--rule);
  background: var(--paper);
}

h1 { font-size: clamp(1rem, 4.4vw, 1.5rem); line-height: 1.1 }
h1 i { font-weight: 400 }
nav { display: flex; align-items: center; gap: 0.2rem; margin-left: auto }
#star-total { color: var(--muted-foreground); font-variant-numeric: tabular-nums }
