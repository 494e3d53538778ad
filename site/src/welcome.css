.welcome { display: grid; align-items: center; gap: 2rem 4rem }
h1 { font-size: clamp(2rem, 5vw, 3.3rem) }
.voices { display: flex; flex-wrap: wrap; gap: 0.75rem 1.5rem; margin: 0; padding: 0; list-style: none }
.voices li { display: flex; align-items: center; gap: 0.5rem; margin: 0; font-weight: 600 }

@media (min-width: 52rem) {
  .welcome { grid-template-columns: 1fr 24rem; min-height: 70vh }
}
