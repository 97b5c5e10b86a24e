.chips li { gap: .625rem; padding-block: .125rem }
.chips li > button { flex: none; border: 1px solid var(--border); border-radius: 1rem; background: var(--card) }
b { color: var(--relief); overflow-wrap: anywhere }
