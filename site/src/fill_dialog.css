:global(dialog.fill) { width: 48rem }
hgroup p, .alert { max-width: none }
.left-out { max-height: 5.5rem; overflow-y: auto; font-size: .8125rem }
h3 { margin-bottom: -.5rem }

@media (min-width: 48rem) {
  .stack :global(td) { height: auto; padding-block: .25rem }
}

/* On a phone, a break takes two lines in place of the table's card. */
@media (max-width: 48rem) {
  /* The lists give way to a long warning, so that the buttons stay in view. */
  .stack { display: flex; flex-direction: column; max-height: calc(100dvh - 5.5rem) }
  .stack :global(.plan) { min-height: 8rem }

  .stack :global(.plan tbody tr) {
    display: grid;
    grid-template-columns: repeat(3, max-content) minmax(0, 1fr);
    grid-template-areas: "start lane kind window" "collector collector relief relief";
    gap: 0 .375rem;
    padding: .25rem 0;
    font-size: .8125rem;
    line-height: 1.35;
  }

  .stack :global(.plan tbody td[data-label]) {
    all: unset;
    overflow: hidden;
    font-variant-numeric: tabular-nums;
    text-overflow: ellipsis;
    white-space: nowrap;

    &::before { all: unset }
    &.plan-start { grid-area: start; font-weight: 600 }
    &.plan-lane { grid-area: lane; min-width: 3rem }
    &.plan-lane::before { content: "Lane " }
    &.plan-kind { grid-area: kind }
    &.plan-window { grid-area: window; font-size: .75rem; align-self: center; text-align: end }
    &.plan-collector { grid-area: collector; contain: inline-size }
    &.plan-relief { grid-area: relief; color: var(--muted-foreground) }
    &.plan-relief::before { content: "by " }
  }
}
