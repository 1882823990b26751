/* A name or a reason keeps its line breaks, and never widens the dialog. */
.review { min-width: 0; overflow-wrap: anywhere }
.review > *, h4, li, li p { margin: 0 }
li { white-space: pre-line }
b { font-weight: 600 }

ul { display: grid; gap: 0.5rem; padding: 0; list-style: none }
.changes > li { padding-top: 0.5rem; border-top: 1px solid var(--border) }
.changes .warning { font-size: 0.9rem }
.stats { grid-template-columns: repeat(3, 1fr) }
