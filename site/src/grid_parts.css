.line {
  display: flex;
  height: var(--line-height);
  background: var(--line-color, var(--card));
}

/* The label has its own top edge, or routes would show through there as they scroll under it. */
.label, .track { border-top: var(--line-edge, 1px solid var(--border)) }

.label {
  position: sticky;
  left: 0;
  z-index: 5;
  display: flex;
  flex: none;
  align-items: center;
  gap: .5rem;
  width: var(--label-width);
  padding-inline: .5rem;
  border-right: 1px solid var(--border);
  background: inherit;
  font-size: .8125rem;
}

/* A strong rule marks each hour, and a faint one each quarter. */
.track {
  position: relative;
  flex: 1;
  background:
    linear-gradient(90deg, var(--border) 1px, transparent 0) 0 0 / calc(60 / var(--length) * 100%) 100%,
    linear-gradient(90deg, var(--faint-rule) 1px, transparent 0) 0 0 / calc(15 / var(--length) * 100%) 100%;
}

.placed {
  position: absolute;
  inset-block: var(--inset, 0);
  left: calc(var(--from) / var(--length) * 100%);
  width: calc((var(--to) - var(--from)) / var(--length) * 100%);
}
