@import "stet/look";

/* Ledger blue on warm paper. Red and amber are kept for age. */
@palette { color: #1f4e79; gray: warm }

:root { --font-heading: "Iowan Old Style", "Palatino Linotype", Georgia, serif }

.me { color: inherit; text-decoration: none; --gap: 0.5rem }
.me span:last-child { display: grid; line-height: 1.2 }
.me small { color: var(--muted-foreground); text-transform: capitalize }
.short-form { max-width: 28rem }

/* Signing in */
.welcome {
  display: grid;
  grid-template-columns: repeat(auto-fit, minmax(min(20rem, 100%), 1fr));
  gap: 2rem 4rem;
  align-content: center;
  align-items: center;
  min-height: 100dvh;
  max-width: 60rem;
  margin-inline: auto;
  padding: 1.5rem;
}
.welcome h1 { font-size: 2.6rem; line-height: 1.1 }
.welcome h1 + p { font-size: 1.1rem; color: var(--muted-foreground) }
.emblem { width: 3rem; height: 3rem; color: var(--primary-text) }
.sign-in { width: 100%; max-width: 24rem; margin-inline: auto }
.signed-out { visibility: hidden }
.sign-in-again { width: 26rem; border: 0; background: none; box-shadow: none }
.sign-in-again[open] { display: grid; gap: 1rem }
.sign-in-again > .row { order: -1 }
.sign-in-again::backdrop { background: var(--background) }
fieldset[name=code] { display: contents }
