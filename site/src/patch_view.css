.totals { grid-template-columns: repeat(4, 1fr) }
.totals > div { align-content: space-between }
.totals .some { color: var(--shift, inherit) }
