.help { width: min(38rem, 100vw - 1.5rem); max-width: none }

.help > p, .keys { margin-block: 0.75rem 0 }
ul { display: flex; margin: 1rem 0 0; padding: 0; list-style: none }
li { display: flex; align-items: center; gap: 0.6rem; margin: 0 }

.cast { --portrait-size: 3.2rem; flex-direction: column; gap: 0.7rem }

.legend {
  flex-wrap: wrap;
  justify-content: space-evenly;
  gap: 0.3rem 1rem;
  padding: 0.6rem;
  border-radius: var(--radius);
  background: var(--felt);
  color: #fdf4df;
}

.keys { display: flex; flex-wrap: wrap; gap: 0.5rem 1.25rem }
