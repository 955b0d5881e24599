.figure {
  --metal: #dfe6ea;
  stroke-linecap: round;
  stroke-linejoin: round;
}

.cast-pip { --metal: #f6cb5b; --blink: 0s }
.cast-ada { --metal: #e3e9ee; --blink: -1s }
.cast-bea { --metal: #e0b184; --blink: -2.3s }
.cast-cleo { --metal: #efa283; --blink: -3.1s }
.cast-dot { --metal: #9cc4ee; --blink: -4.4s }
.cast-edie { --metal: #b2e2c4; --blink: -5.2s }
.cast-gus { --metal: #bdb9b4; --blink: -6s }
.cast-fern { --metal: #d5e6d2; --blink: -0.5s }
.cast-fitz { --metal: #d3dbe8; --blink: -2.8s }
.cast-flo { --metal: #f0d3d6; --blink: -4.9s }
.cast-kit { --hilt: #c9503f; --blink: -1.7s }
.cast-knox { --hilt: #7a5236; --blink: -3.7s }
.cast-kay { --hilt: #f0e3c4; --blink: -5.7s }

.shadow { fill: rgb(0 0 0 / 0.25) }
.body { fill: var(--metal); stroke: var(--ink); stroke-width: 1.6 }
.hilt { fill: var(--hilt); stroke: var(--ink); stroke-width: 1.6 }
.shine { fill: none; stroke: white; stroke-width: 3; opacity: 0.7 }

.cheeks { stroke: #f0657a; stroke-width: 5; opacity: 0.4 }
.white { fill: white; stroke: var(--ink); stroke-width: 0.9 }
.pupil { fill: var(--ink); transition: translate 0.3s }
.lids, .mouth, .wire { fill: none; stroke: var(--ink); stroke-width: 1.9 }
.wire { stroke-width: 1.5 }
.mood-sly .pupil { translate: 2px 0 }
.mood-shocked .mouth, .mood-delighted .mouth { fill: #7c2536 }
.eyes { animation: blink 7s var(--blink) infinite }

.ribbon { fill: #e8476f; stroke: var(--ink); stroke-width: 1.3 }
.pearls { stroke: white; stroke-width: 5 }
.whiskers { fill: #5b4034 }
.hat { fill: #ff8fb1; stroke: var(--ink); stroke-width: 1.3 }
.hat circle { fill: var(--gold) }

.portrait {
  flex: none;
  width: var(--portrait-size, 2.5rem);
  height: var(--portrait-size, 2.5rem);
  border-radius: 50%;
  background: var(--felt);
}

@keyframes blink {
  0%, 96%, 100% { scale: 1 1 }
  98% { scale: 1 0.1 }
}
