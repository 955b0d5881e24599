.win { --tone: var(--good); --star-size: 2.1rem }
.win p { margin-block: 0.25rem 0.6rem }

rect {
  fill: var(--rumor);
  transform-box: fill-box;
  transform-origin: center;
  animation: fall var(--time) var(--delay) ease-in;
}

@keyframes fall {
  to { translate: var(--drift) 580px; rotate: 720deg }
}
