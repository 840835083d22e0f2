@import "stet/look";

/* The blued steel of an instrument's needle. */
@palette { color: #1f5a85 }

/* Everything is larger than usual, for a phone that's held outdoors in a glove. */
:root { --font-size: 17px; --spacing: 5px; --radius: 12px }
h1 { font-size: 1.9rem; font-weight: 400 }
main.flow { max-width: 68rem }
input, select { min-height: 3.25rem }
button.glove, .button.glove, .confirm-buttons button { min-height: 3.75rem; font-size: 1.1rem }
.glove:not(.primary, .danger) { border: 1px solid var(--input); background: var(--card) }
.glove:not(.primary, .danger):hover { background: var(--secondary) }

.big-figure { font-size: 1.5rem; font-weight: 300 }
.mine { font-weight: 600; color: var(--primary-text) }
.note { --gap: .5rem }
.note-text { white-space: pre-wrap; overflow-wrap: anywhere }
.person > div:first-child { flex: 1 1 18rem }
.me, .note { color: inherit; text-decoration: none }
.halves { display: grid; grid-template-columns: repeat(auto-fit, minmax(min(100%, 24rem), 1fr)); gap: 2rem; align-items: start }
.callout { display: flex; flex-wrap: wrap; align-items: center; gap: .75rem 1.5rem }
.callout > hgroup { flex: 1 1 15rem }
.callout h2 { font-size: 1.5rem; font-weight: 400 }
.callout > button { flex: 0 1 11rem }
main.flow > section { border-color: var(--border) }
.alert { max-width: none }

/* It takes up the form's gap, so that the button stays in sight on a phone. */
.saved-line { min-height: 1lh; margin-block: var(--spacing) calc(-4 * var(--spacing)) }

main.flow.entrance { max-width: 28rem; padding-block-start: 7vh }
.wordmark { display: grid; justify-items: center; gap: .5rem; font-size: 1.5rem; color: var(--primary-text) }
.wordmark svg { width: 3.5rem; height: 3.5rem; stroke-width: 1.25 }
.entrance > .muted { text-align: center }
.sign-in .glove { width: 100% }

@media (width < 40rem) {
  .shell > header nav a { font-size: .85rem }
  .person > button { flex: 1 1 auto; padding-inline: .5rem; font-size: .95rem }
  .callout > button { flex-grow: 1 }
  .toasts { --toasts-inset: auto 1rem 5rem auto }
}

/* A recall sheet is printed by itself. */
@media print {
  .shell > header:has(~ main > .recall) { display: none }
  main.flow:has(.recall) { padding-block: 0 }
  :root:has(.recall), body:has(.recall) { background: white }
}

.sign-in { width: 100%; max-width: 24rem; margin-inline: auto }
.signed-out { visibility: hidden }
.sign-in-again { width: 26rem; border: 0; background: none; box-shadow: none }
.sign-in-again[open] { display: grid; gap: 1rem }
.sign-in-again > .row { order: -1 }
.sign-in-again::backdrop { background: var(--background) }
