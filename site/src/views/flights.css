.flight { animation: fly 380ms ease-in-out both }

@keyframes fly {
  from { translate: var(--from-x) var(--from-y); scale: 0.6 }
  50% { scale: 1.6 }
  to { scale: 0.9 }
}
