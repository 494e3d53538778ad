.round-header { display: grid; gap: 0.75rem; padding-bottom: 1rem }
h1, p { margin: 0 }
.steps { display: flex; gap: 0.5rem; margin: 0.75rem 0 0; padding: 0; list-style: none }

.steps li {
  display: flex;
  flex: 1;
  align-items: center;
  gap: 0.5rem;
  margin: 0;
  padding-top: 0.6rem;
  border-top: 4px solid var(--border);
  color: var(--muted-foreground);
  font-size: 0.9rem;
  line-height: 1.2;
}

.step-mark {
  display: grid;
  flex: none;
  place-items: center;
  width: 1.6rem;
  height: 1.6rem;
  border-radius: 50%;
  background: var(--secondary);
  font-size: 0.8rem;
}

.steps li.done, .steps li[aria-current] { border-color: var(--primary) }
.steps li[aria-current] { color: var(--foreground); font-weight: 600 }
.steps li[aria-current] .step-mark { background: var(--primary); color: var(--primary-foreground) }
.done .step-mark { background: var(--selected); color: var(--primary-text) }
