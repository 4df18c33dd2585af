@import "stet/look";

@palette { color: #2b7553; gray: warm }

:root {
  --radius: 0.75rem;
  --font-size: 15px;
  --font-heading: "Iowan Old Style", Charter, "Bitstream Charter", Georgia, serif;

  /* The yellow of rubber gloves marks whatever is the reader's own to do. */
  --mine: light-dark(#fdf4d0, #282416);
  --mine-edge: light-dark(#ecd06a, #a08a2c);
}

h1 { font-size: 2rem }
h2 { font-size: 1.25rem }
main section { border-top-color: var(--border) }
.list > li { align-items: center; column-gap: 0.75rem }
.list > li > * { align-self: center }
.columns form { max-width: none }
.me { --gap: 0.5rem; color: inherit; text-decoration: none }
.titled { display: grid; min-width: 0; overflow-wrap: anywhere }
.titled strong { font-weight: 600 }
.titled small { color: var(--muted-foreground) }
.person { display: flex; align-items: center; gap: 0.5rem }
.person strong { font-weight: 600 }

/* Today */
.board { display: grid; grid-template-columns: minmax(0, 1fr) 20rem; gap: 2rem; align-items: start }
.groups { display: grid; grid-template-columns: minmax(0, 1fr); gap: 2rem }
.handouts { display: grid; gap: 0.75rem; margin: 0; padding: 0; list-style: none }
.handout { display: grid; grid-template-columns: minmax(0, 1fr) auto; gap: 0.75rem 1rem; align-items: start; padding: 1rem 1.25rem }
.handout .titled h2 { font-size: 1.125rem }
.handout.mine { background: var(--mine); border-color: var(--mine-edge) }
.handout .titled .row { --gap: 0.125rem 0.625rem }
.taker { grid-column: 1 / -1; font-size: 0.875rem }
.taker > p { margin: 0; overflow-wrap: anywhere }
.taker > button { flex: none }
.handout > .yesterday { grid-column: 1 / -1; justify-self: end }
.skipped { flex-wrap: wrap }
.skipped > .titled { flex: 1 }
.skipped > .row { flex-basis: 100% }
.why { width: 58rem; font-size: var(--font-size) }
.why > .stack { min-width: 0 }
.why .heading { display: flex; align-items: start; justify-content: space-between; gap: 1rem }
.done-today { --gap: 0.25rem; padding-block-end: 0.75rem }
.rates ol { display: grid; gap: 1rem; margin: 0; padding: 0; list-style: none }
.rates li { display: grid; grid-template-columns: auto minmax(0, 1fr) auto; gap: 0.25rem 0.75rem; align-items: center }
.rates li > :first-child { grid-row: span 2 }
.rates .name { overflow-wrap: anywhere }
.rates .away { color: var(--muted-foreground) }
.bar { grid-column: 2 / -1; height: 0.5rem; border-radius: 1rem; background: var(--muted) }
.bar > div { height: 100%; border-radius: inherit; background: var(--primary); transition: width 0.4s }
.away .bar > div { background: var(--muted-foreground); opacity: 0.4 }
@media (max-width: 52rem) { .board { grid-template-columns: minmax(0, 1fr) } }

/* Days away */
.calendar { display: grid; gap: 1rem }
.strips { display: grid; grid-template-columns: fit-content(11rem) minmax(0, 1fr); gap: 0.5rem 1.25rem; align-items: center }
.strips strong { overflow: hidden; text-overflow: ellipsis; white-space: nowrap }
.strips .person { min-width: 0 }
.strip { display: grid; grid-auto-flow: column; grid-auto-columns: minmax(0, 1fr); gap: 2px }
.dates { grid-column: -2 }
.dates span { display: grid; justify-content: center; text-align: center; padding-block: 2px; border-radius: 6px; font-size: 0.8rem; line-height: 1.3 }
.dates small { font-size: 0.65rem; color: inherit }
.dates .today { background: var(--mine); box-shadow: inset 0 0 0 1px var(--mine-edge); font-weight: 700 }
.calendar h2 { margin: 0 }
.day { height: 1.75rem; border-radius: 4px; background: color-mix(in srgb, var(--foreground) 5%, transparent) }
.day.weekend { background: color-mix(in srgb, var(--foreground) 10%, transparent) }
.day.today { box-shadow: inset 0 0 0 2px var(--mine-edge) }
.day.gone { background: var(--primary) }
@media (max-width: 56rem) {
  .strips { grid-template-columns: minmax(0, 1fr) }
  .dates span:not(.monday) { visibility: hidden }
  .dates .today { background: none; box-shadow: none }
  .day { height: 1.25rem; border-radius: 2px }
}

/* Forms */
.pair { display: grid; grid-template-columns: repeat(auto-fit, minmax(10rem, 1fr)); gap: 1rem }
.choices { display: grid; gap: 0.75rem }
.weekdays { display: grid; grid-template-columns: repeat(auto-fit, minmax(2.25rem, 1fr)); gap: 0.25rem }
.weekdays label { display: flex; flex-direction: column; align-items: center; gap: 0.25rem; padding-block: 0.5rem; border: 1px solid var(--border); border-radius: 0.5rem; font-size: 0.8125rem }
.weekdays label:has(:checked) { border-color: var(--primary); font-weight: 600 }
.first-days { --gap: 0.375rem; display: grid; gap: var(--gap) }
.first-days p { margin: 0 }
.pair:has(.field-error) + .first-days:has(.warning) { display: none } /* They would say the same. */
.apart { margin-inline-end: auto }
.ideas { --gap: 0.375rem }
.ideas button { border-radius: 1rem }

/* Signing in and moving in */
.front-door {
  display: grid;
  grid-template-columns: repeat(auto-fit, minmax(min(20rem, 100%), 1fr));
  gap: 2rem 5rem;
  align-content: center;
  align-items: center;
  max-width: 60rem;
  min-height: 100dvh;
  margin-inline: auto;
  padding: 1.5rem;
}
.front-door h1 { font-size: clamp(2rem, 5vw, 2.75rem); line-height: 1.1 }
.wordmark { display: flex; align-items: center; gap: 0.5rem; font-weight: 600; color: var(--primary-text) }
.welcome { width: 100%; max-width: 34rem; margin-inline: auto; padding: 2rem 1rem }
.signed-out { visibility: hidden }
.sign-in-again { width: 26rem; border: 0; background: none; box-shadow: none }
.sign-in-again[open] { display: grid; gap: 1rem }
.sign-in-again > .row { order: -1 }
.sign-in-again::backdrop { background: var(--background) }
