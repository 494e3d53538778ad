.choices { display: grid; grid-template-columns: repeat(auto-fit, minmax(15rem, 1fr)); gap: 0.75rem }

.choice {
  display: flex;
  align-items: center;
  gap: 0.8rem;
  padding: 1rem;
  border: 2px solid var(--border);
  border-radius: var(--radius);
  background: var(--card);
  text-align: start;
}

.choice:hover, .choice[aria-pressed=true] { border-color: var(--group) }
.choice[aria-pressed=true] { background: color-mix(in srgb, var(--group) 7%, var(--card)) }
.choice > :global(svg) { flex: none; width: 1.4rem; height: 1.4rem; color: var(--group) }
.words { display: grid; flex: 1 }
.words small { color: var(--muted-foreground) }
