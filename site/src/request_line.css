.line {
  display: grid;
  grid-template-columns: var(--line-columns);
  gap: 0.2rem 0.75rem;
  align-items: center;
  padding: 0.35rem 0.75rem;
  overflow-wrap: anywhere;
}
.line:not(:last-child) { border-bottom: 1px solid var(--rule) }
.line.open { background: #fff4b8 }
small { display: block; color: var(--faint); font-size: 0.78rem }

/* What people have written is in ballpoint, and the rest is the printed form. */
.ink {
  color: var(--ink);
  font: italic 1.15rem / 1.25 "Bradley Hand", "Segoe Print", var(--font-heading);
}
del.ink { color: var(--faint); font-size: 0.95rem; text-decoration-color: var(--red-ink) }
.wanted { color: var(--red-ink); font-size: 0.85rem; font-weight: 600 }
.held .wanted { color: var(--faint) }

.need { display: inline-flex; gap: 0.35rem; align-items: center; font-size: 0.85rem }
.need.sell { font-weight: 600 }
.cover { display: flex; flex-wrap: wrap; gap: 0.1rem 0.5rem; align-items: center }
.outcome { margin-inline-end: auto }
.why { flex-basis: 100% }

@container (max-width: 38rem) {
  .line { grid-template-columns: minmax(0, 1fr); padding-block: 0.5rem }
}

/* A wide sheet has this caption over its column. */
@container (width > 38rem) {
  .caption { position: absolute; clip-path: inset(50%) }
}

/* On paper, this leaves room to write a name. */
@media print {
  .open .wanted { visibility: hidden }
}
