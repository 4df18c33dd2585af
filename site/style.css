@import "stet/look";

@palette { color: #2b7553; gray: warm }

:root {
  --radius: 0.75rem;
  --font-size: 15px;
  --font-heading: "Iowan Old Style", Charter, "Bitstream Charter", Georgia, serif;

  /* The yellow of rubber gloves marks whatever is the reader's own to do. */
  --mine: light-dark(#fdf4d0, #37300f);
  --mine-edge: light-dark(#ecd06a, #7a681c);
}

h1 { font-size: 2rem }
h2 { font-size: 1.25rem }
.me { --gap: 0.5rem; color: inherit; text-decoration: none }
.titled { display: grid; min-width: 0; overflow-wrap: anywhere }
.titled strong { font-weight: 600 }
.titled small { color: var(--muted-foreground) }

/* Forms */
.pair { display: grid; grid-template-columns: repeat(auto-fit, minmax(10rem, 1fr)); gap: 1rem }
.apart { margin-inline-end: auto }
.ideas { --gap: 0.375rem }
.ideas button { border-radius: 1rem }

/* Signing in and moving in */
.front-door {
  display: grid;
  grid-template-columns: repeat(auto-fit, minmax(min(20rem, 100%), 1fr));
  gap: 2rem 5rem;
  align-content: center;
  align-items: center;
  max-width: 60rem;
  min-height: 100dvh;
  margin-inline: auto;
  padding: 1.5rem;
}
.front-door h1 { font-size: clamp(2rem, 5vw, 2.75rem); line-height: 1.1 }
.wordmark { display: flex; align-items: center; gap: 0.5rem; font-weight: 600; color: var(--primary-text) }
.welcome { width: 100%; max-width: 34rem; margin-inline: auto; padding: 2rem 1rem }
.signed-out { visibility: hidden }
.sign-in-again { width: 26rem; border: 0; background: none; box-shadow: none }
.sign-in-again[open] { display: grid; gap: 1rem }
.sign-in-again > .row { order: -1 }
.sign-in-again::backdrop { background: var(--background) }
