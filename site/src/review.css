.tick { display: flex; align-items: start; gap: 0.75rem; font-weight: normal; cursor: pointer }
.tick input { flex: none; width: 1.4rem; height: 1.4rem; margin: 0.1rem 0 0 }
li.card:has(.tick :checked) { border-color: var(--primary); background: var(--selected) }

.tick-bar { padding: 0.5rem }

/* Once something is ticked, the bar stays in view as the lists scroll. */
.has-ticks { position: sticky; top: 4rem; z-index: 1; box-shadow: 0 4px 16px #0002 }
