@import "stet/look";

/* The green of a highway sign. The build works out the page's other colors from it. */
@palette { color: #0a6b47; gray: neutral }

.doorway { padding-top: 12vh }

.sign-in { width: 100%; max-width: 24rem; margin-inline: auto }
.signed-out { visibility: hidden }
.sign-in-again { width: 26rem; border: 0; background: none; box-shadow: none }
.sign-in-again[open] { display: grid; gap: 1rem }
.sign-in-again > .row { order: -1 }
.sign-in-again::backdrop { background: var(--background) }
fieldset[name=code] { display: contents }

/* The card above the grid, which has what this person can do. */
.panel { display: grid; grid-template-columns: minmax(0, 1fr); gap: .75rem; padding: 1rem }
.panel h2 { margin: 0; font-size: 1rem }
