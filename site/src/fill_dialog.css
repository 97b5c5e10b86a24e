:global(dialog.fill) { width: 48rem }
hgroup p, .alert { max-width: none }
.left-out { max-height: 5.5rem; overflow-y: auto; font-size: .8125rem }
h3 { margin-bottom: -.5rem }

@media (min-width: 48rem) {
  .stack :global(td) { height: auto; padding-block: .25rem }
}
