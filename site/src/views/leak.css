.leak { --tone: var(--bad) }

h3 { display: flex; align-items: center; gap: 0.4rem }

.chain {
  --portrait-size: 2.7rem;
  display: flex;
  flex-wrap: wrap;
  margin: 0.4rem 0 0.6rem;
  padding: 0;
  list-style: none;
}

li { display: flex; margin: 0 }
li + li::before { content: "→" / ""; margin-top: 0.9rem; font-weight: 700; color: var(--tone) }

li button {
  display: grid;
  justify-items: center;
  gap: 0;
  padding: 0.25rem 0.3rem;
  border-radius: 10px;
  font-size: 0.85rem;
  line-height: 1.25;
}

li button:hover, li button[aria-pressed="true"] { background: color-mix(in srgb, var(--tone) 16%, transparent) }
small { color: var(--muted-foreground) }
