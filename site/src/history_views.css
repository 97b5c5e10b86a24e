ul, ol { margin: 0; padding: 0; list-style: none }
.notices { flex-wrap: wrap; gap: .5rem .75rem }
.notices ul { flex: 1 1 20rem; min-width: 0; overflow-wrap: anywhere }
.notices li + li { margin-top: .375rem }
.notices .row { --gap: .375rem; justify-content: end; margin-inline-start: auto }
.history { max-height: 18rem; overflow-y: auto }
.history li { display: grid; margin: 0; padding-block: .375rem }
.history li + li { border-top: 1px solid var(--border) }
