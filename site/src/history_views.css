ul, ol { margin: 0; padding: 0; list-style: none }
.notices ul { max-height: 9rem; overflow-y: auto }
.history { max-height: 18rem; overflow-y: auto }
.history li { display: grid; margin: 0; padding-block: .375rem }
.history li + li { border-top: 1px solid var(--border) }
