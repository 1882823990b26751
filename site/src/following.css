.follow[aria-pressed=true] :global(svg) { color: var(--primary-text); fill: currentColor }
.follow.ghost[aria-pressed=true] { background: none }
