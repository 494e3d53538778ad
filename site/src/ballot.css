.ballot { display: grid; gap: 1rem 2rem; align-items: start }

.choice {
  display: flex;
  align-items: start;
  gap: 0.9rem;
  padding: 0.9rem 1rem;
  border: 2px solid var(--border);
  border-radius: var(--radius);
  background: var(--card);
  font-weight: normal;
  cursor: pointer;
}

.choice input { flex: none; width: 1.4rem; height: 1.4rem; margin: 0.1rem 0 0 }
.choice:hover { border-color: var(--input) }
.choice:has(:checked) { border-color: var(--primary); background: var(--selected) }
.choice:has(:disabled) { border-color: var(--border); opacity: 1; color: var(--muted-foreground); cursor: default }
.words { display: grid; gap: 0.2rem }
.words small { color: var(--muted-foreground) }

.tray { position: sticky; display: grid; gap: 0.6rem }
.tray :is(h2, p) { margin: 0 }
.tray p { font-size: 0.92rem }
.tray li { flex-wrap: nowrap }
.tray li p { overflow-wrap: anywhere }
.tray ul:empty { display: none }
.tally, .voter { display: flex; align-items: center; gap: 0.75rem }
.tally { justify-content: space-between }
.pips { display: flex; gap: 0.3rem }
.pips span { width: 0.85rem; height: 0.85rem; border: 2px solid var(--primary); border-radius: 50% }
.pips .used { background: var(--primary) }

@media (min-width: 56rem) {
  .ballot { grid-template-columns: minmax(0, 1fr) 21rem }
  .tray { top: 5rem; max-height: calc(100dvh - 6rem); overflow-y: auto }
}

/* On a narrow screen, the tray is a short bar above the questions. */
@media (max-width: 55.99rem) {
  .tray { top: 4.25rem; z-index: 1; order: -1; gap: 0.15rem; padding: 0.6rem 1rem; box-shadow: 0 4px 16px #0002 }
  .tray h2 { font-size: 1.1rem }
  .roomy-only { display: none }
}
