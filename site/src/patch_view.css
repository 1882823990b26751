.totals { grid-template-columns: repeat(4, 1fr) }
.totals > div { display: flex; flex-direction: column; justify-content: space-between }
.totals .some { color: var(--shift, inherit) }
