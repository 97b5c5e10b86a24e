@import "stet/look";

/* The green of a highway sign. The build works out the page's other colors from it. */
@palette { color: #0a6b47; gray: neutral }

:root {
  --best: light-dark(#17a05f, #3ccf8a);
  --open: light-dark(#e2f6ea, #12301f);
  --late: light-dark(#d11a1a, #ff7b72);
  --gutter: clamp(.75rem, 2vw, 1.75rem);
}

/* The grid needs the whole window, so the bar above it takes that too. */
.shell > header { padding-inline: var(--gutter) }

.doorway { max-width: 34rem; padding-top: 12vh }

.sign-in { width: 100%; max-width: 24rem; margin-inline: auto }
.signed-out { visibility: hidden }
.sign-in-again { width: 26rem; border: 0; background: none; box-shadow: none }
.sign-in-again[open] { display: grid; gap: 1rem }
.sign-in-again > .row { order: -1 }
.sign-in-again::backdrop { background: var(--background) }
fieldset[name=code] { display: contents }

/* The card above the grid, which has what this person can do. */
.panel { display: grid; grid-template-columns: minmax(0, 1fr); gap: .75rem; padding: 1rem }
.panel h2 { margin: 0; font-size: 1rem }

/* A form on one line, with each label beside its field. */
form.inline { --gap: .5rem; max-width: none; align-items: center }
form.inline label { display: flex; flex: none; align-items: center; gap: .375rem }
form.inline :is(select, input) { width: auto }

.chips { display: flex; flex-wrap: wrap; gap: .375rem; margin: 0; padding: 0; list-style: none }

.chips li {
  display: flex;
  align-items: center;
  min-height: 2rem;
  margin: 0;
  padding-inline: .75rem;
  border-radius: 1rem;
  background: var(--muted);
}

.chips li:has(button) { padding-inline-end: .125rem }

/* A name with a note under it, at the start of one of the grid's lines. */
.who { display: grid; line-height: 1.15; text-align: start }
.who > * { overflow: hidden; text-overflow: ellipsis; white-space: nowrap }
.who small { color: var(--muted-foreground); font-size: .6875rem }

@media (max-width: 48rem) {
  .who .name { max-height: 2.3em; font-size: .75rem; white-space: normal }
  .who small { display: none }
}

/* Each relief has a color. None is green or amber, which stand for openings and caps. */
.relief-1 { --relief: light-dark(#1d5fd0, #86b4ff) }
.relief-2 { --relief: light-dark(#b8287a, #f79ccb) }
.relief-3 { --relief: light-dark(#6d3fc8, #c0a6ff) }
.relief-4 { --relief: light-dark(#b4470d, #ffa776) }
.relief-5 { --relief: light-dark(#0b6f8a, #74d3ec) }
.relief-6 { --relief: light-dark(#4d5868, #b9c3d1) }

/* Something that needs this person's attention, with a button at its end. */
.callout {
  display: flex;
  align-items: center;
  justify-content: space-between;
  gap: .75rem;
  padding: .5rem .75rem;
  border: 1px solid #e0ad1f;
  border-radius: var(--radius);
  background: rgb(245 197 66 / .17);
}

.callout p { max-width: none; margin: 0 }
