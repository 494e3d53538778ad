.group-icon {
  display: inline-grid;
  flex: none;
  place-items: center;
  width: 2.5rem;
  height: 2.5rem;
  border-radius: 50%;
  background: color-mix(in srgb, var(--group) 14%, transparent);
  color: var(--group);
}

.group-icon :global(svg) { width: 55%; height: 55% }
