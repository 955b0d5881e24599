.lane { fill: rgb(255 255 255 / 0.09) }
.cursor, .picked, .destination { fill: none; stroke: #fdf4df; stroke-width: 2.5 }
.picked { stroke: var(--gold); stroke-width: 4 }
.destination { stroke: var(--gold); stroke-width: 2; stroke-dasharray: 7 7; opacity: 0.75 }
