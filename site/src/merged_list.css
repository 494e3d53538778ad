.merged { margin: 0; padding: 0; list-style: none }
.merged > li { margin: 0; padding-block: 0.6rem 0.25rem; border-top: 1px solid var(--border) }
.merged p { margin: 0; overflow-wrap: anywhere }
