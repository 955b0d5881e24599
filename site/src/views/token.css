.token { color: var(--ink) }
.token > circle { fill: var(--rumor); stroke: var(--ink); stroke-width: 1.4 }
.token :global(svg) { width: 24px; height: 24px }

.wanted, .out_of_reach, .banned { color: var(--rumor) }
.wanted > circle { fill: #143f3a; stroke: var(--rumor); stroke-width: 1.6; stroke-dasharray: 3.6 2.7 }
.out_of_reach > circle { fill: #143f3a; stroke: var(--gold); stroke-width: 1.6 }
.cross { fill: var(--gold); stroke: var(--ink); stroke-width: 1 }
.cross path { stroke-width: 2; stroke-linecap: round }
.banned > circle { fill: #3a2226; stroke: #ff5f52; stroke-width: 2 }
.bar { stroke: #ff5f52; stroke-width: 2 }
.leaked > circle { stroke: #ff4033; stroke-width: 4 }

.inline-token {
  flex: none;
  width: var(--token-size, 2rem);
  height: var(--token-size, 2rem);
}
