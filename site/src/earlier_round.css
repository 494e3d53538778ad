.compared-with { overflow-wrap: anywhere }

.dropped { margin: 0; padding: 0; list-style: none }

.dropped > li {
  display: grid;
  justify-items: start;
  gap: 0.45rem;
  margin: 0;
  padding-block: 0.7rem;
  border-top: 1px solid var(--border);
  break-inside: avoid;
}
