@import "stet/look";

/* Eucalypt green on the warm greys of a paper seed packet. */
@palette { color: #3f6b45; gray: warm }

:root { --font-heading: "Iowan Old Style", "Palatino Linotype", Palatino, Georgia, "Liberation Serif", serif }

.account-link { --gap: 0.5rem; color: inherit; text-decoration: none }
.field { display: grid; gap: 0.25rem; align-content: start }
.columns { align-items: start }

.lobby { padding-top: 10vh }
.emblem { width: 2.5rem; height: 2.5rem; color: var(--primary-text) }
.sign-in { width: 100%; max-width: 24rem; margin-inline: auto }
.signed-out { visibility: hidden }
.sign-in-again { width: 26rem; border: 0; background: none; box-shadow: none }
.sign-in-again[open] { display: grid; gap: 1rem }
.sign-in-again > .row { order: -1 }
.sign-in-again::backdrop { background: var(--background) }

.species { font-style: italic }
.two-lines { display: inline-grid; line-height: 1.35 }

.batch-form { max-width: 46rem }
.fields { display: grid; gap: 1rem }
@media (width >= 40rem) {
  .fields { grid-template-columns: 1fr 1fr }
  .fields.three { grid-template-columns: 1fr 1fr 1fr }
}
