ul {
  --portrait-size: 1.9rem;
  display: grid;
  gap: 0.4rem;
  margin: 0;
  padding: 0 1.2rem;
  font-size: 0.85rem;
  line-height: 1.25;
  color: var(--muted-foreground);
}

li { display: flex; align-items: center; gap: 0.9rem; margin: 0 }
