.plan {
  padding: 0.8rem 1rem 0.2rem;
  border-radius: var(--radius);
  background: var(--paper);
  box-shadow: 0 0 0 1px var(--rule), 0 6px 14px -8px rgb(60 30 0 / 0.35);
}

header {
  display: flex;
  align-items: baseline;
  justify-content: space-between;
  padding-bottom: 0.5rem;
}

h3 { font-size: 1.2rem }
#told { font-size: 0.85rem; color: var(--muted-foreground) }

article {
  --token-size: 2.3rem;
  display: flex;
  gap: 0.7rem;
  padding-block: 0.6rem;
  border-top: 1px solid var(--rule);
}

h4 { margin: 0; font-size: 0.95rem }
q { font: italic 400 1em var(--font-heading); color: var(--muted-foreground) }

.ears, p {
  display: flex;
  flex-wrap: wrap;
  align-items: center;
  gap: 0.3rem;
}

.ears { margin-top: 0.3rem; column-gap: 0.8rem; font-size: 0.85rem }
.tell { --tone: var(--good) }
.never { --tone: var(--bad) }
.verb { color: var(--tone) }

.name {
  display: inline-flex;
  align-items: center;
  gap: 0.15rem;
  padding: 0.05rem 0.5rem;
  border: 1px solid var(--tone);
  border-radius: 1rem;
  transition: background 0.25s, color 0.25s;
}

.name b { font-weight: 600 }
.name :global(svg) { width: 0.9em; height: 0.9em; stroke-width: 3 }
.tell .name { border-style: dashed }
.name.heard { border-style: solid; background: var(--tone); color: var(--paper) }
.name.lost { --tone: var(--caution); border-style: solid; color: var(--tone) }
