.lane { fill: rgb(255 255 255 / 0.09) }
.cursor, .picked, .destination { fill: none; stroke: #fdf4df; stroke-width: 2.5 }
.picked { stroke: var(--gold); stroke-width: 4 }
.destination { stroke: var(--gold); stroke-width: 2; stroke-dasharray: 7 7; opacity: 0.75 }

.suggestion { stroke: var(--gold); stroke-linecap: round; stroke-linejoin: round }
.suggestion .lane { fill: none; stroke-width: 3 }

.suggestion path {
  fill: none;
  stroke-width: 6;
  filter: drop-shadow(0 0 2px black);
  animation: beckon 0.6s ease-in-out infinite alternate;
}

@keyframes beckon {
  from { translate: -7px 0 }
}
