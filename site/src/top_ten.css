.top-ten { margin: 0; padding: 0; list-style: none }

.top-ten > li {
  display: grid;
  grid-template-columns: 2.4rem minmax(0, 1fr) auto;
  gap: 0.6rem 1rem;
  margin: 0;
  padding-block: 0.9rem;
  border-top: 1px solid var(--border);
  break-inside: avoid;
}

.top-ten.unranked > li { grid-template-columns: minmax(0, 1fr) }

.rank { color: var(--primary-text); font: 2rem/1 var(--font-heading); text-align: end }
.words { display: grid; align-content: start; gap: 0.45rem }
.words .question { font-size: 1.22rem }
.words .row { gap: 0.35rem 0.6rem }

.score { display: grid; align-content: start; margin: 0; font-variant-numeric: tabular-nums; font-weight: 600; text-align: end }
.score small { font-weight: normal }

.first-choice {
  display: inline-flex;
  align-items: center;
  gap: 0.3rem;
  padding: 0.1rem 0.6rem;
  border: 1px solid var(--group);
  border-radius: 1rem;
  font-size: 0.82rem;
  font-weight: 600;
}

.first-choice :global(svg) { width: 0.85rem; height: 0.85rem; color: var(--group); fill: var(--group) }

@media (max-width: 40rem) {
  .top-ten > li { grid-template-columns: 2rem minmax(0, 1fr); gap: 0.3rem 0.75rem }
  .rank { font-size: 1.6rem }
  .score { display: block; grid-column: 2; text-align: start }
}
