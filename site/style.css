@import "stet/look";

/* Ledger blue on warm paper. Red and amber are kept for age. */
@palette { color: #1f4e79; gray: warm }

:root { --font-heading: "Iowan Old Style", "Palatino Linotype", Georgia, serif }

/* People paste bank references and links, so a word that doesn't fit its line is broken. */
body { overflow-wrap: anywhere }
.number { overflow-wrap: normal }

/* The bar is one line high, and a person's own name mustn't cover its links. */
.me { flex-wrap: nowrap; color: inherit; text-decoration: none; --gap: 0.5rem }
.me .wide-only { max-width: 10rem; overflow: hidden; text-overflow: ellipsis; white-space: nowrap; line-height: 1.2 }
@media (width < 64rem) { .me .wide-only { display: none } }
.me small { display: block; color: var(--muted-foreground); text-transform: capitalize }
.role { text-transform: capitalize }
.people li small { white-space: normal }
.short-form { max-width: 28rem }

h1 .badge { margin-inline-start: 0.25rem; vertical-align: middle; font-family: var(--font-sans); letter-spacing: normal }
.pasted { min-height: 8rem; max-height: 50vh; white-space: pre }
.month-picker { --gap: 0.25rem; flex-wrap: nowrap }
.month-picker select { width: auto }

.hint, .under { display: block; color: var(--muted-foreground); font-weight: normal }
.hint { margin-top: 0.25rem }
td .ghost { color: var(--primary-text) }
.item-title { margin-inline-end: 0.25rem; font-weight: 500 }
.parts { margin: 0.25rem 0 0; padding: 0 0 0 0.5rem; border-inline-start: 2px solid var(--border); list-style: none }
.parts li { margin: 0; color: var(--muted-foreground); font-size: 0.8rem; font-weight: normal }

/* The bar stays in view under the shell's header, and each box has room round it for a thumb. */
.tick-bar { position: sticky; top: 3.25rem; z-index: 3; min-height: 3rem; margin: 0 -0.75rem; padding-inline: 0.75rem; background: var(--background) }
html:has(.tick-bar + * :focus) { scroll-padding-top: 7rem }
.tick { display: flex; align-items: start }
.tick > label { flex: none; margin: -0.75rem; margin-inline-end: 0; padding: 0.75rem; gap: 0 }
.tick > div { min-width: 0 }
.ticked-total { display: block; color: var(--foreground); font-size: 1.1rem }
@media print { .tick-bar, .tick > label { display: none } }

/* Age runs from a calm blue, through amber, to red. */
.band-0 { --band: light-dark(#8fb3d1, #5b87ad) }
.band-1 { --band: light-dark(#4f83b0, #8db8de) }
.band-2 { --band: light-dark(#e0a526, #e8b84a) }
.band-3 { --band: light-dark(#d9691e, #f08a45) }
.band-4 { --band: light-dark(#b3261e, #f2645a) }
.age { white-space: nowrap; font-variant-numeric: tabular-nums }
.age::before {
  content: "";
  display: inline-block;
  width: 0.6em;
  height: 0.6em;
  margin-inline-end: 0.45em;
  border-radius: 50%;
  background: var(--band);
}
.age:is(.band-3, .band-4) { font-weight: 600 }

/* A sentence about where a sheet stands, and the buttons that move it on. */
.next-step { display: flex; flex-wrap: wrap; align-items: center; gap: 0.5rem }
.next-step > * { margin: 0 }
.next-step > p { flex: 1 1 20rem; max-width: none }
.card.next-step { padding-block: 0.75rem; min-height: 3.5rem }
.returned p { max-width: none }

/* A sheet's figures read as one sum, from left to right. */
.sums { display: grid; gap: 0.75rem; justify-items: start }
.sums dl { display: flex; flex-wrap: wrap; justify-content: space-between; gap: 1rem; width: 100%; margin: 0 }
.sums dl > div { position: relative; flex: 1 1 auto; padding-inline-start: 2.5rem }
@media (width >= 60rem) { .sums dl > div:first-child { padding-inline-start: 0 } }
.sums dt { color: var(--muted-foreground); font-size: 0.875rem }
.sums dd { margin: 0; font-size: 1.5rem; font-weight: 600; text-align: start }
.sums :is(.minus, .equals)::before {
  position: absolute;
  inset: auto auto 0 0;
  font-size: 1.5rem;
  color: var(--muted-foreground);
}
.sums .minus::before { content: "−" }
.sums .equals::before { content: "=" }
.sums .is-even dd { color: var(--success) }
.sums .is-off dd { color: var(--destructive) }
@media (width < 60rem) {
  .sums dl { display: grid; justify-content: stretch; gap: 0.25rem }
  .sums dl > div { display: flex; justify-content: space-between; align-items: baseline; padding-inline-start: 1.25rem }
  .sums dd, .sums :is(.minus, .equals)::before { font-size: 1.1rem }
  .sums .equals { border-top: 1px solid var(--border); padding-top: 0.25rem }
}

/* A look-alike and its forerunners, on one time line. */
.look-alike { display: grid; gap: 0.75rem; border-inline-start: 4px solid var(--band) }
.look-alike > header { display: flex; flex-wrap: wrap; justify-content: space-between; align-items: start; gap: 0.5rem }
.look-alike > * { margin-block: 0 }
.look-alike strong { color: var(--foreground) }
.look-alike ol { display: grid; gap: 0.5rem; margin: 0; padding: 0; list-style: none }
.look-alike li {
  display: grid;
  grid-template-columns: repeat(auto-fit, minmax(min(18rem, 100%), 1fr));
  gap: 0.25rem 1.5rem;
  align-items: center;
}
.track { display: flex; justify-content: start; height: 0.75rem; border-radius: 0.25rem; background: var(--secondary) }
.track span { flex: none; min-width: 3px; border-radius: inherit; background: var(--band); print-color-adjust: exact }
.cleared .track span { background: repeating-linear-gradient(135deg, var(--band) 0 3px, transparent 3px 6px) }

.files .list li { flex-wrap: nowrap }
/* An upload's name gets a line of its own, with room for a picture's preview. */
.uploads .upload-name { flex-basis: 75% }
.history form { margin-bottom: 0.5rem }
.history form > div { flex: 1 }
.history li { flex-wrap: nowrap; align-items: center }
.history li p { flex: 1 }
.history li small { white-space: nowrap }

.waiting ul {
  display: grid;
  grid-template-columns: repeat(auto-fill, minmax(min(17rem, 100%), 1fr));
  gap: 0.75rem;
  padding: 0;
  list-style: none;
}
.waiting a { display: grid; gap: 0.25rem; height: 100%; padding: 0.75rem 1rem; color: inherit; text-decoration: none }
.waiting a:hover { border-color: var(--ring) }

/* The bands are columns on a wide screen, and rows on a phone. */
.bands { display: grid; gap: 0.5rem; margin: 1rem -0.5rem 1.75rem }
.bands > div { display: grid; grid-template-columns: repeat(5, 1fr); gap: 0.5rem }
.bands button { display: grid; gap: 0.1rem; justify-content: stretch; padding: 0.5rem; border-radius: var(--radius); text-align: start }
.bands button:hover { background: var(--muted) }
.bands button[aria-pressed=true] { background: var(--selected) }
.bands strong { font-size: 1.25rem; text-align: start }
.bands figcaption { padding-inline: 0.5rem; font-size: 0.8rem }
.bar { display: flex; align-items: end; height: 6rem; margin-bottom: 0.4rem; border-bottom: 2px solid var(--band) }
.bar span { width: 100%; height: var(--share); border-radius: 0.25rem 0.25rem 0 0; background: var(--band); print-color-adjust: exact }
@media (width < 44rem) {
  .bands > div { grid-template-columns: 1fr; gap: 0 }
  .bands button { grid-template-columns: 1fr auto 3.5rem; gap: 0.25rem 0.5rem; align-items: baseline }
  .bands strong { font-size: 1rem }
  .bands small { text-align: end }
  .bar { order: 1; grid-column: 1 / -1; height: 0.5rem; margin: 0; border: 0; background: var(--secondary) }
  .bar span { width: var(--share); height: 100%; border-radius: 0 }
}

/* Signing in */
.welcome {
  display: grid;
  grid-template-columns: repeat(auto-fit, minmax(min(20rem, 100%), 1fr));
  gap: 2rem 4rem;
  align-content: center;
  align-items: center;
  min-height: 100dvh;
  max-width: 60rem;
  margin-inline: auto;
  padding: 1.5rem;
}
.welcome h1 { font-size: 2.6rem; line-height: 1.1 }
.welcome h1 + p { font-size: 1.1rem; color: var(--muted-foreground) }
.emblem { width: 3rem; height: 3rem; color: var(--primary-text) }
.sign-in { width: 100%; max-width: 24rem; margin-inline: auto }
.signed-out { visibility: hidden }
.sign-in-again { width: 26rem; border: 0; background: none; box-shadow: none }
.sign-in-again[open] { display: grid; gap: 1rem }
.sign-in-again > .row { order: -1 }
.sign-in-again::backdrop { background: var(--background) }
