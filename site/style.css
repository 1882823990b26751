@import "stet/look";

/* The build works out the page's colors from this one. */
@palette { color: #b45309; gray: warm }

:root { --font-size: 15px; --font-heading: "Iowan Old Style", "Palatino Linotype", Palatino, Georgia, serif }

.sign-in { width: 100%; max-width: 24rem; margin-inline: auto }
.signed-out { visibility: hidden }
.sign-in-again { width: 26rem; border: 0; background: none; box-shadow: none }
.sign-in-again[open] { display: grid; gap: 1rem }
.sign-in-again > .row { order: -1 }
.sign-in-again::backdrop { background: var(--background) }
fieldset[name=code] { display: contents }

.eyebrow {
  margin: 0;
  color: var(--primary-text);
  font-size: 0.8rem;
  font-weight: 600;
  letter-spacing: 0.06em;
  text-transform: uppercase;
}

.headline { margin: 0.25rem 0 0; font-size: 2.25rem; line-height: 1.15 }

/* A name that's a link, where there are too many of them to color each one. */
a.quiet { color: inherit; text-decoration-color: var(--border) }
a.quiet:hover { color: var(--primary-text); text-decoration-color: currentColor }

/* Text that someone has typed keeps its line breaks, and never widens the page. */
.prose { max-width: 65ch; white-space: pre-line; overflow-wrap: anywhere }
h1, h2, h3 { overflow-wrap: anywhere }

/* A main column with a narrower one beside it, which goes underneath on a phone. */
.with-aside { display: grid; gap: 2rem 3rem; align-items: start; grid-template-columns: minmax(0, 1fr) }
@media (min-width: 60rem) { .with-aside { grid-template-columns: minmax(0, 1fr) 16rem } }
.side-by-side { --gap: 3rem; --column-width: 24rem; align-items: start }
.side-by-side > * { --gap: 1rem }
.spaced { --gap: 1.5rem }

.shift-easier { --shift: light-dark(#15703a, #6ad391) }
.shift-harder { --shift: light-dark(#b91c1c, #ff8f87) }

.entry-name .badge { margin-inline: 0.35rem 0 }
.entries td.wrap { min-width: 0; overflow-wrap: normal }

/* A phone has room for the numbers and the buttons only if the extras go, and long names break. */
@media (max-width: 36rem) {
  .entries td small, .entry-name .badge { display: none }
  .entry-name { display: inline-block; max-width: 33vw; overflow-wrap: break-word }
  .fights a { overflow-wrap: anywhere }
  .entries :is(th, td) { min-width: 0; padding-inline: 0.3rem }
}
dialog.roomy { width: 36rem }
