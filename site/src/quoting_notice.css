.row { gap: 0.25rem 0.5rem }
p { flex-basis: 100%; margin: 0; overflow-wrap: anywhere }
