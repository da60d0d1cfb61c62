@import "stet/look";

/* Brass and warm paper, as on a workbench. */
@palette { color: #a8621b; gray: warm }

:root {
  --font-heading: "Iowan Old Style", "Palatino Linotype", Palatino, Charter, Georgia, serif;
  --click: light-dark(#c2410c, #fb923c);
  --scrape: light-dark(#0e7490, #4cc3dd);
}

.account { color: inherit; text-decoration: none }
.page-title { flex: 1; min-width: 0; overflow-wrap: anywhere }
.page-title :is(h1, p) { margin: 0 }
.back { display: inline-flex; align-items: center; margin-block-end: 0.25rem; color: var(--muted-foreground); text-decoration: none }
.back:hover { color: var(--primary-text) }

/* A grid of cards that are links. */
.cards { display: grid; gap: 1rem; grid-template-columns: repeat(auto-fill, minmax(min(17rem, 100%), 1fr)) }
.cards > a { --gap: 0.5rem; color: inherit; text-decoration: none; overflow-wrap: anywhere }
.cards > a:hover { border-color: var(--primary) }

/* A click is a round bead and a scrape a square one, so they differ in more than color. */
.bead::before { content: ""; display: inline-block; width: 0.7em; height: 0.7em; margin-inline-end: 0.45em }
.bead-click::before { background: var(--click); border-radius: 50% }
.bead-scrape::before { background: var(--scrape) }

/* Labeled fields side by side, and then their button, which stays put when a field shows an error. */
.fields { display: flex; flex-wrap: wrap; align-items: start; gap: 0.75rem }
.fields + small { margin-block-start: -0.75rem }
.fields > div { flex: 1 1 9rem }
.fields > button { margin-block-start: 1.6rem }

/* Where there's little room, the button gets a line of its own. */
aside .fields > button { flex: 1 0 100%; margin: 0 }

@media (max-width: 30rem) {
  .fields > button { flex: 1 0 100%; margin: 0 }
}

.sign-in { width: 100%; max-width: 24rem; margin-inline: auto }
.signed-out { visibility: hidden }
.sign-in-again { width: 26rem; border: 0; background: none; box-shadow: none }
.sign-in-again[open] { display: grid; gap: 1rem }
.sign-in-again > .row { order: -1 }
.sign-in-again::backdrop { background: var(--background) }
fieldset[name=code] { display: contents }
