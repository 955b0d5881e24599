.drawer {
  --grain: repeating-linear-gradient(1deg, transparent 0 5px, rgb(90 45 10 / 0.09) 6px 7px, transparent 8px 13px);
  --wall-width: clamp(8px, 2vw, 18px);
  width: min(100%, max(17rem, var(--board-height) * var(--aspect)));
  margin-inline: auto;
  filter: drop-shadow(0 14px 14px rgb(50 25 0 / 0.3));
  animation: pull-open 0.5s cubic-bezier(0.2, 0.9, 0.3, 1);
}

.walls {
  margin-inline: calc(var(--wall-width) / 2);
  padding: var(--wall-width) var(--wall-width) 0;
  border-radius: 10px 10px 0 0;
  background: var(--grain), linear-gradient(#c08d54, #dcae74 30%);
}

svg {
  display: block;
  width: 100%;
  height: auto;
  border-radius: 4px 4px 0 0;
  background: radial-gradient(at 50% 60%, #23665d, var(--felt) 65%, #184a44);
  box-shadow: inset 0 10px 18px rgb(0 0 0 / 0.45), 0 0 0 2px #8a5c2e;
  user-select: none;
  -webkit-user-select: none;
}

svg:focus { outline: none }
svg:not(:focus-visible) :global(.cursor) { display: none }
.playable { cursor: grab; touch-action: none }
.playable:active { cursor: grabbing }
svg > :global(*) { pointer-events: none }

.front {
  position: relative;
  height: calc(var(--wall-width) * 1.2 + 8px);
  margin-bottom: 20px;
  border-radius: 6px;
  background: var(--grain), linear-gradient(#c48a4d, #9b6331);
  box-shadow: inset 0 2px rgb(255 255 255 / 0.25);
}

/* The brass handle. */
.front::after {
  content: "";
  position: absolute;
  inset: 100% 37% auto;
  height: 20px;
  border: 7px solid #d4a23a;
  border-top: 0;
  border-radius: 0 0 20px 20px;
  box-shadow: inset 0 -2px #97701f, 0 2px #97701f;
}

.stitching {
  stroke: rgb(255 244 220 / 0.16);
  stroke-width: 1.5;
  stroke-dasharray: 5 6;
}

@keyframes pull-open {
  from { translate: 0 -2rem; opacity: 0 }
}
