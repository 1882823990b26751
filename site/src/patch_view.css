h1 { margin: 0.25rem 0 0; font-size: 2.25rem; line-height: 1.15 }
.totals { grid-template-columns: repeat(4, 1fr) }
.totals > div { align-content: space-between }
.totals .some { color: var(--shift, inherit) }
