.history { margin: 0; padding: 0; list-style: none }
.history li { margin: 0 }

.history a {
  display: grid;
  padding: 0.5rem 0.9rem;
  border-inline-start: 2px solid var(--border);
  color: inherit;
  text-decoration: none;
  overflow-wrap: anywhere;
}

.history a:hover { background: var(--muted) }
.history a[aria-current] { border-color: var(--primary) }
.history a[aria-current] span { font-weight: 600 }
.history small { color: var(--muted-foreground) }
