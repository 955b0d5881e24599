marker path { fill: #ff6b5e }

.thread {
  fill: none;
  stroke: #ff6b5e;
  stroke-width: 5;
  stroke-linecap: round;
  marker-end: url(#arrowhead);
  filter: drop-shadow(0 1px 1.5px rgb(0 0 0 / 0.8));
}

.earlier { stroke-width: 4; stroke-dasharray: 1 8 }
