@import "stet/look";

/* The colors are those of blue-black ink on warm paper. */
@palette { color: #27477d; gray: warm }

:root {
  --font-heading: "Iowan Old Style", Charter, "Bitstream Charter", Georgia, serif;
  --paper: light-dark(#fffdf7, #211f1c);
}

.who { justify-content: space-between }
.short-form { max-width: 30rem }
.under, .details small { display: block; color: var(--muted-foreground) }

.details {
  display: grid;
  grid-template-columns: repeat(auto-fit, minmax(9.5rem, 1fr));
  gap: 1rem 1.5rem;
  margin-bottom: 1rem;
  padding-block: 1rem;
  border-block: 1px solid var(--border);
}

.details > div { display: block }
.details dt { font-size: .8125rem; color: var(--muted-foreground) }
.details dd { margin: 0; overflow-wrap: anywhere }
.facts { margin-bottom: .625rem }
.facts dd { font: 600 1.375rem var(--font-heading) }

.tiles { display: grid; gap: .5rem; padding: 0; list-style: none }

.tiles a {
  display: flex;
  flex-wrap: wrap;
  align-items: center;
  justify-content: space-between;
  gap: .5rem 1rem;
  padding: .875rem 1rem;
  border: 1px solid var(--border);
  border-radius: var(--radius);
  background: var(--card);
  color: inherit;
  text-decoration: none;
  overflow-wrap: anywhere;
}

.tiles a:hover { border-color: var(--primary) }

.beside-paper { display: grid; gap: 2rem; align-items: start }

@media (min-width: 76rem) {
  .beside-paper { grid-template-columns: 3fr 2fr }
}

/* Where there's no room, a tab's words wrap, so that the tabs stay in one row. */
[role=tablist] { align-items: stretch }
[role=tab] { flex: 0 1 auto; height: auto; padding-block: .375rem; white-space: normal }

@media (max-width: 30rem) {
  [role=tablist] { column-gap: .75rem }
  [role=tab] { font-size: .8125rem }
}

@media print {
  .screen-only { display: none }
}

.steps { display: grid; gap: 1.25rem; padding: 0; list-style: none; counter-reset: step }

.steps li {
  position: relative;
  padding-inline-start: 3rem;
  color: var(--muted-foreground);
  counter-increment: step;
}

.steps li::before {
  content: counter(step);
  position: absolute;
  inset-inline-start: 0;
  display: grid;
  place-items: center;
  width: 2.125rem;
  height: 2.125rem;
  border: 1.5px solid;
  border-radius: 50%;
  color: var(--primary-text);
  font: 600 1rem var(--font-heading);
}

.steps strong { display: block; color: var(--foreground) }

.welcome {
  display: grid;
  grid-template-columns: repeat(auto-fit, minmax(min(22rem, 100%), 1fr));
  align-items: center;
  gap: 2rem 4rem;
  max-width: 62rem;
  min-height: 100dvh;
  margin-inline: auto;
  padding: 2rem 1.25rem;
}

.welcome h1 { margin-bottom: 1rem; font-size: clamp(2rem, 5vw, 3.25rem); line-height: 1.1 }
.welcome-brand { color: var(--primary-text); font-weight: 600 }

.sign-in { width: 100%; max-width: 24rem; margin-inline: auto }
.signed-out { visibility: hidden }
.sign-in-again { width: 26rem; border: 0; background: none; box-shadow: none }
.sign-in-again[open] { display: grid; gap: 1rem }
.sign-in-again > .row { order: -1 }
.sign-in-again::backdrop { background: var(--background) }
fieldset[name=code], fieldset[name=is_same_person] { display: contents }
