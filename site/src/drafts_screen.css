.drafts { display: grid; gap: 1rem; grid-template-columns: repeat(auto-fill, minmax(min(20rem, 100%), 1fr)) }

.draft { display: grid; gap: 0.5rem; grid-template-rows: auto 1fr auto; color: inherit; text-decoration: none }
.draft:hover { border-color: var(--primary) }
.draft > * { margin: 0; overflow-wrap: anywhere }
.draft h2 { font-family: var(--font-heading); font-size: 1.3rem }
