.eyebrow { color: var(--primary-text); font-weight: 600 }
.list-link { display: flex; align-items: center; justify-content: space-between; gap: 1rem; color: inherit; text-decoration: none }
.list-link:hover { border-color: var(--primary) }
.list-link > span { display: grid; gap: 0.15rem }
