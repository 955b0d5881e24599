main {
  --board-height: calc(100dvh - 21rem);
  display: grid;
  grid-template-columns: minmax(0, 1fr);
  gap: 0.75rem;
  max-width: 36rem;
  margin-inline: auto;
  padding: 0.75rem 0.75rem 2rem;
}

#caption { font-size: 0.75rem; font-weight: 600; letter-spacing: 0.06em; text-transform: uppercase; color: var(--primary-text) }
h2 { font-size: 1.6rem; line-height: 1.15 }
header p { margin-top: 0.3rem; line-height: 1.45 }

#news {
  min-height: 2.7em;
  margin-top: 1.75rem;
  font: italic 1rem/1.35 var(--font-heading);
  text-align: center;
  text-wrap: balance;
  color: var(--muted-foreground);
}

#news.advice { font-style: normal; font-weight: 700; color: var(--foreground) }

.side {
  display: flex;
  flex-direction: column;
  gap: 0.9rem;

  /* Or the browser would scroll, to keep the plan still as a dead end's card appears above it. */
  overflow-anchor: none;
}

@media (min-width: 46rem) {
  main {
    --board-height: min(100dvh - 11.5rem, 44rem);
    grid-template: "stage brief" auto "stage side" 1fr / minmax(0, 1fr) clamp(20rem, 36vw, 25rem);
    gap: 0.9rem clamp(1.25rem, 3vw, 3rem);
    max-width: 74rem;
    padding: 1.5rem 1.5rem 1rem;
  }

  header { grid-area: brief }
  h2 { font-size: 2.1rem }
  .stage { grid-area: stage; position: sticky; top: 1rem; align-self: start }
  .side { grid-area: side }
}

/* A phone on its side has no room under the drawer, so the line goes beside it. */
@media (min-width: 46rem) and (max-width: 60rem) and (max-height: 30rem) {
  main {
    grid-template-columns: minmax(0, 1fr) clamp(20rem, 43vw, 23rem);
    column-gap: 0.75rem;
    padding: 0.5rem 0.75rem;
  }

  .stage {
    top: 0.5rem;
    display: grid;
    grid-template-columns: 17rem minmax(0, 1fr);
    gap: 0.75rem;
  }

  #news { align-self: center; margin-top: 0; font-size: 0.9rem }

  /* A tall card scrolls the page as it takes the focus, which mustn't carry off the buttons. */
  .side > :global(.controls) {
    position: sticky;
    top: 0;
    z-index: 1;
    margin-inline: -0.25rem;
    padding-inline: 0.25rem;
    background: var(--wall);
  }

  .side :global(.verdict :is(a, button)) { scroll-margin-top: 7rem }
}
