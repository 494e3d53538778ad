.merged-into { margin: 0; padding-inline-start: 0.75rem; border-inline-start: 3px solid var(--primary); overflow-wrap: anywhere }
