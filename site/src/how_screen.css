figure { display: grid; gap: 1rem; max-width: 46rem; margin-inline: 0 }
figcaption { margin: 0; color: var(--foreground); font-size: 1rem }
figure p { margin: 0 }
li + li { margin-top: 0.6rem }
.share { display: grid; grid-template-columns: auto minmax(0, 1fr) 3rem; align-items: center; gap: 0.9rem }
.share > strong { text-align: end }
.track { height: 0.6rem; margin-top: 0.25rem; overflow: hidden; border-radius: 1rem; background: var(--secondary) }
.track > div { height: 100%; background: var(--group) }
