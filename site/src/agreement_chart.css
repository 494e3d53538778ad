ul { margin: 0; padding: 0; list-style: none }
li { margin: 0 }
.legend { display: flex; flex-wrap: wrap; gap: 0.4rem 1.5rem; font-weight: 600 }
.legend { margin-block: 1rem }
.legend li { display: flex; align-items: center; gap: 0.5rem }
.legend, .plot { print-color-adjust: exact }

.line {
  display: grid;
  align-items: center;
  gap: 0.5rem 2.5rem;
  padding-block: 0.7rem;
  border-bottom: 1px solid var(--border);
  break-inside: avoid;
}

.heading { align-items: end; padding-bottom: 0.3rem; break-after: avoid }
.heading h3 { margin: 0; font-size: 1.15rem }
.heading small { font-family: var(--font-sans); font-weight: normal }
.question { font-size: 1.03rem }

/* The margin leaves room for a label to the right of a mark at 100%. */
.axis, .plot { position: relative; margin-inline: 0.6rem 3.2rem }
.axis { height: 1.2rem; color: var(--muted-foreground); font-size: 0.78rem }
.axis span { position: absolute; translate: -50% }

.plot {
  border-right: 1px solid var(--border);
  background: linear-gradient(to right, var(--border) 1px, transparent 1px) 0 0 / 25% 100%;
}

.band { position: absolute; inset-block: 0; background: color-mix(in srgb, var(--primary-text) 17%, transparent) }
.lane { position: relative; display: flex; align-items: center; height: 1.3rem }
.stem { flex: none; height: 2px; background: var(--group); opacity: 0.45 }
.lane .mark { margin-inline: -0.4rem 0.35rem }
.value { font-size: 0.82rem; font-variant-numeric: tabular-nums; font-weight: 600; white-space: nowrap }

/* The groups differ in shape too, for readers who can't tell the colors apart. */
.mark { flex: none; width: 0.8rem; height: 0.8rem; background: var(--group) }
.group-patients .mark { border-radius: 50% }
.group-caregivers .mark { border-radius: 2px }
.group-clinicians .mark { clip-path: polygon(50% 0, 100% 100%, 0 100%); scale: 1.15 }

@media (min-width: 46rem), print {
  .line { grid-template-columns: minmax(0, 1fr) minmax(0, 1.1fr) }
}
