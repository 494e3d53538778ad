.turnout { display: grid; grid-template-columns: repeat(3, 1fr); gap: 0.75rem; margin: 0 }

.turnout > div {
  display: flex;
  flex-wrap: wrap;
  align-items: center;
  justify-content: space-between;
  gap: 0.25rem 0.75rem;
  padding: 0.75rem 1rem;
  border-radius: var(--radius);
  background: var(--muted);
}

dt { display: flex; align-items: center; gap: 0.6rem; color: var(--foreground); font-weight: 600 }
dd { margin: 0; font: 1.25rem var(--font-heading); white-space: nowrap }

@media (max-width: 46rem) {
  .turnout { gap: 0.4rem }
  .turnout > div, dt { flex-direction: column; gap: 0.25rem }
  .turnout > div { padding-inline: 0.25rem }
  dd { font-size: 1.05rem }
}
