@import "stet/look";

/* The build works out the page's colors from this one. */
@palette { color: #6b3f94; gray: warm }

/* The text is larger and roomier than usual, since many members read it tired or on a phone. */
:root {
  --font-size: 16px;
  --spacing: 4.5px;
  --radius: 10px;
  --font-heading: "Iowan Old Style", Charter, "Bitstream Charter", Georgia, serif;
  --patients: light-dark(#c4500f, #f79a5e);
  --caregivers: light-dark(#08796f, #4fd1c0);
  --clinicians: light-dark(#2f5fc4, #8db0ff);
}

.group-patients { --group: var(--patients) }
.group-caregivers { --group: var(--caregivers) }
.group-clinicians { --group: var(--clinicians) }

main.flow { max-width: 68rem }
h1 { font-size: clamp(1.75rem, 4vw, 2.4rem); line-height: 1.15; overflow-wrap: anywhere }
h2 { font-size: 1.35rem }
main section { border-top-color: var(--border) }

.lead {
  max-width: 46rem;
  color: var(--muted-foreground);
  font-size: 1.08rem;
  white-space: pre-line;
  overflow-wrap: anywhere;
}

.logo {
  display: grid;
  place-items: center;
  width: 2rem;
  height: 2rem;
  border-radius: 50%;
  background: var(--primary);
  color: var(--primary-foreground);
  font: 700 0.95rem var(--font-heading);
}

.question { margin: 0; font-family: var(--font-heading); font-size: 1.12rem; line-height: 1.35; overflow-wrap: anywhere }

/* A question is drawn in a <bdi>, which takes the direction of its first letter. If that's from the
   right, it gets a box of its own, so that each of its lines begins at the right. */
bdi:dir(rtl) { display: inline-block; max-width: 100%; text-align: start; vertical-align: top }

dialog .question { margin-bottom: 1.25rem }

/* A list in which each question has a card, with what's said about it and its buttons below. */
.question-cards { display: grid; gap: 0.75rem; margin: 0; padding: 0; list-style: none }
.question-cards > li { display: grid; gap: 0.5rem; margin: 0 }
.question-cards > .card { padding: 0.9rem 1.1rem }

/* What the round is waiting for, with the controls that move it on. */
.next-step {
  display: flex;
  flex-wrap: wrap;
  align-items: center;
  justify-content: space-between;
  gap: 1rem 2rem;
  border-color: transparent;
  background: var(--selected);
}

.next-step > :first-child { display: grid; flex: 1 1 20rem; gap: 0.25rem }
.next-step :is(h2, p) { margin: 0 }
.next-step :is(button, .button):not(.primary) { background: var(--card); box-shadow: 0 0 0 1px var(--border) }
.next-step > form > button { align-self: end }
.next-step > form { display: flex; flex-wrap: wrap; align-items: end; gap: 0.75rem; width: auto; max-width: 26rem }

.account-link { display: block; max-width: 9rem; overflow: hidden; align-content: center; text-overflow: ellipsis }
.form-screen h1 { margin: 0 }
.form-screen { width: 100%; max-width: 30rem; margin-inline: auto }
.text-box { display: grid; gap: 0.35rem }

/* A notice that stays in view, above a phone's nav. */
.at-foot { position: fixed; inset: auto 1rem 5rem; z-index: 10; max-width: 34rem; margin-inline: auto; box-shadow: 0 4px 16px #0004 }

@media print { .screen-only { display: none } }

/* Signing in */
.sign-in button { width: 100%; justify-content: center }
.sign-in { width: 100%; max-width: 24rem; margin-inline: auto }
.signed-out { visibility: hidden }
.sign-in-again { width: 26rem; border: 0; background: none; box-shadow: none }
.sign-in-again[open] { display: grid; gap: 1rem }
.sign-in-again > .row { order: -1 }
.sign-in-again::backdrop { background: var(--background) }
fieldset[name=code] { display: contents }
