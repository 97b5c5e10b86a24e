ul {
  display: flex;
  flex-wrap: wrap;
  gap: .25rem 1.25rem;
  margin: -.375rem 0 0;
  padding: 0;
  color: var(--muted-foreground);
  font-size: .75rem;
  list-style: none;
}

li { display: flex; align-items: center; gap: .375rem; margin: 0 }
i { flex: none; width: .625rem; height: 1rem; border-radius: 2px }
.best { background: var(--best) }
.open { background: var(--open); box-shadow: inset 0 0 0 1px var(--best) }
.held { width: 1.75rem; border-inline: 4px solid var(--border); background: var(--muted-foreground) }
.walk { width: 1.25rem; height: 0; border-top: 2px solid }
.wait { width: 1.25rem; height: 2px; background: repeating-linear-gradient(90deg, currentcolor 0 2px, transparent 0 5px) }
.capped { width: 1.25rem; background: #f5c542 }
.asked { width: 1.25rem; border: 2.5px solid #f0a800; border-radius: .3rem }
.late { width: 1.25rem; border: 2.5px solid var(--late); border-radius: .3rem }
