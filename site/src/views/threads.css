marker path { fill: var(--rumor) }

.thread {
  fill: none;
  stroke: var(--rumor);
  stroke-width: 5;
  stroke-linecap: round;
  filter: drop-shadow(0 1px 1.5px rgb(0 0 0 / 0.8));
}

.earlier { stroke-width: 4; stroke-dasharray: 1 8 }
