@import "stet/look";

/* The build works out the page's colors from this one. `stet doc PAGE-PARTS.look` has the other settings, and the classes. */
@palette { color: #a16207; gray: warm }
:root { --oil: #f59e0b; --unloading: #0e7490 }

.sign-in { width: 100%; max-width: 24rem; margin-inline: auto }
.signed-out { visibility: hidden }
.sign-in-again { width: 26rem; border: 0; background: none; box-shadow: none }
.sign-in-again[open] { display: grid; gap: 1rem }
.sign-in-again > .row { order: -1 }
.sign-in-again::backdrop { background: var(--background) }

.short-form { max-width: 32rem }
.fields { display: grid; grid-template-columns: repeat(auto-fit, minmax(8.5rem, 1fr)); gap: 1rem }
.grow { flex: 1 1 11rem; min-width: 0; overflow-wrap: anywhere }
article.card > :not(dialog) { margin: 0 }
.list small { white-space: normal }
.grow :is(h3, p) { margin: 0 0 .15rem }

/* The figures stay on one line on a phone, so that the work below them is in sight. */
@media (max-width: 40rem) {
  .stats { display: grid; grid-template-columns: none; grid-auto-flow: column; grid-auto-columns: 1fr; gap: .6rem }
  .stats > div { min-width: 0 }
  .stats dd:first-of-type { font-size: min(1.35rem, 4.8vw) }
}
