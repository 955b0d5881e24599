.verdict.dead-end {
  --tone: var(--caution);
  --token-size: 1.7rem;
  box-shadow: 0 0 0 1px color-mix(in srgb, var(--tone) 55%, transparent);
  animation: fade-in 0.4s;
}

p { display: flex; gap: 0.5rem; margin-top: 0.45rem; line-height: 1.4 }
footer { flex-wrap: wrap; margin-top: 0.6rem }
#spoiling-move { color: var(--tone) }
#spoiling-move:hover, #spoiling-move[aria-pressed="true"] { background: color-mix(in srgb, var(--tone) 16%, transparent) }

@keyframes fade-in {
  from { opacity: 0 }
}
