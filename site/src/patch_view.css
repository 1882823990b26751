h1 { font-size: 2.25rem; line-height: 1.15 }
.totals .some { color: var(--shift, inherit) }
