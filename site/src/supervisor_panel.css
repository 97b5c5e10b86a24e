.stats { margin: 0 }
.late { gap: .25rem; border-color: var(--late) }
.late ul { max-height: 13rem; margin: 0; overflow-y: auto }
