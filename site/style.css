@import "stet/look";

/* Eucalypt green on the warm greys of a paper seed packet. */
@palette { color: #3f6b45; gray: warm }

:root { --font-size: 15px; --font-heading: "Iowan Old Style", "Palatino Linotype", Palatino, Georgia, "Liberation Serif", serif }

.account-link { --gap: 0.5rem; color: inherit; text-decoration: none }
.field { display: grid; gap: 0.25rem; align-content: start }


.lobby { padding-top: 10vh; border: 0 }
.emblem { width: 2.5rem; height: 2.5rem; color: var(--primary-text) }
.sign-in { width: 100%; max-width: 24rem; margin-inline: auto }
.signed-out { visibility: hidden }
.sign-in-again { width: 26rem; border: 0; background: none; box-shadow: none }
.sign-in-again[open] { display: grid; gap: 1rem }
.sign-in-again > .row { order: -1 }
.sign-in-again::backdrop { background: var(--background) }

/* A test's four tabs shrink to fit one line on a phone. With enlarged text, they wrap. */
dialog [role="tablist"] { flex-wrap: wrap; row-gap: 0 }
@media (width < 30rem) {
  dialog:has([role="tablist"]) { padding-inline: 1rem }
  dialog [role="tablist"] { justify-content: space-between; column-gap: 0.25rem }
  dialog [role="tab"] { font-size: clamp(0.7rem, 3.5vw, 1em) }
}

.species { font-style: italic }
.two-lines { display: inline-grid; line-height: 1.35 }

/* Names and small print wrap if they must, so that every column of the list fits a laptop. */
.batch-list :is(.species, small) { white-space: normal }
.batch-list .pretreatment { overflow-wrap: anywhere }
@media (width >= 75rem) { .batch-list .dated small:not(.pretreatment) { white-space: nowrap } }

/* The table leaves a wide gap after its numbers, which this list can't spare. */
@media (width > 48rem) { .batch-list .numeric + :not(.numeric) { padding-inline-start: 0.75rem } }

.batch-form { max-width: 46rem }
.fields { display: grid; gap: 1rem }
@media (width >= 40rem) {
  .fields { grid-template-columns: 1fr 1fr }
  .fields.three { grid-template-columns: 1fr 1fr 1fr }
}

.written { white-space: pre-line; overflow-wrap: anywhere }
.figure { font: 600 1.5rem var(--font-heading) }
.declines { display: grid; gap: 0.375rem; padding: 0; list-style: none; font-size: 0.875rem }
.declines li { display: flex; gap: 0.5rem }
.declines svg { flex: none; margin-top: 0.15em; color: var(--destructive) }

.legend { display: flex; flex-wrap: wrap; gap: 0.25rem 1.25rem; padding: 0; list-style: none; font-size: 0.875rem }
.swatch { display: inline-block; width: 0.7em; height: 0.7em; margin-inline-end: 0.45em; border-radius: 2px }
.seed-bar { display: flex; gap: 2px; height: 1.25rem; border-radius: 0.375rem; overflow: hidden }
.seed-bar span { flex-basis: 0; min-width: 3px }
.reserve { background: light-dark(#a8642a, #d69556) }
.spare { background: light-dark(#5d8f5f, #7fb381) }
.tested { background: light-dark(#d6d1c7, #57534b) }

.agenda { --column-width: 22rem; align-items: start; margin-top: 1.75rem }
.agenda .card { gap: 0.5rem }
.agenda h2 svg { color: var(--primary-text) }
.agenda .species { font-weight: 600; text-decoration: none }
.agenda .species:hover { text-decoration: underline }
#to-collect h2 svg, .reason { color: var(--destructive) }
.reason { margin-top: 0.25rem; font-size: 0.875rem }

/* On a phone, a row's buttons go under its words, where they don't squeeze them. */
.list > li { flex-wrap: wrap }
.list > li > div { flex: 1 1 14rem }
.list > li small { white-space: normal }
.agenda li > button { margin-inline-start: auto }
@media (width < 40rem) { .agenda li > div { flex-basis: 100% } }

.guide, .people { align-items: start }
.people li { gap: 0.75rem }
.guide ol, .guide ul:not(.list) { display: grid; gap: 0.375rem }
.guide .wide p, .guide .wide li { max-width: 70ch }
