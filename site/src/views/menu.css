.menu { width: min(58rem, 100vw - 1.5rem); max-width: none }

.chest {
  display: grid;
  grid-template-columns: repeat(auto-fit, minmax(12rem, 1fr));
  gap: 1rem 0.8rem;
}

section { display: grid; gap: 0.35rem; align-content: start }
h3 { font-size: 1.05rem }

/* Each level is the front of a small drawer. */
section a {
  --muted-foreground: #3d2208;
  display: grid;
  justify-items: center;
  gap: 0.2rem;
  padding: 0.45rem 0.5rem 0.35rem;
  border-radius: 6px;
  background: linear-gradient(#cf9a5e, #b0763f);
  box-shadow: inset 0 1px rgb(255 255 255 / 0.35), 0 2px #7a4c22;
  text-decoration: none;
  transition: translate 0.15s, box-shadow 0.15s;
}

section a:hover, section a[aria-current] {
  translate: 0 2px;
  box-shadow: 0 -4px var(--felt), 0 2px #7a4c22;
}

.label {
  width: 100%;
  padding: 0.1rem 0.3rem;
  border-radius: 3px;
  background: #fff7e3;
  color: var(--ink);
  font: 0.9rem/1.4 var(--font-heading);
  text-align: center;
}

[aria-current] .label { background: var(--gold) }

.record { display: flex; align-items: center; gap: 0.5rem }
.record:empty { display: none }

.kept {
  padding-inline: 0.45rem;
  border-radius: 1rem;
  background: var(--ink);
  color: #fff7e3;
  font-size: 0.75rem;
  line-height: 1rem;
}
