/* Its height is held while the times load, so that the grid doesn't jump. */
.bar { min-height: 2.25rem }
select { width: 17rem }
p { flex: 1 1 16rem; max-width: none }
.shortfall { margin: 0 }
.bar > button { min-width: 9rem }

@media (max-width: 48rem) {
  select, .bar > button { width: 100% }
}
