.note { display: grid; gap: 0.75rem; container-type: inline-size }
.note > * { margin: 0 }
.note > header { display: flex; flex-wrap: nowrap; align-items: center; gap: 0.65rem }
.note :global(h3) { margin: 0; font-family: var(--font-heading); font-size: 1.3rem }
.note .badge { flex: none; margin-inline-start: auto }

.kind {
  display: inline-grid;
  flex: none;
  place-items: center;
  width: 2rem;
  height: 2rem;
  border-radius: 50%;
  color: var(--primary-text);
  background: color-mix(in oklab, var(--primary) 13%, transparent);
}

.numbers { display: flex; flex-wrap: wrap; gap: 0.25rem 1.5rem; margin: 0; padding: 0; list-style: none }
.numbers li { margin: 0; color: var(--muted-foreground); overflow-wrap: anywhere }
.numbers b { font-size: 1.1rem }
b { color: var(--foreground); font-weight: 600 }

.was, s, small { color: var(--muted-foreground) }
small { display: inline }

.reason { padding-inline-start: 0.75rem; border-inline-start: 2px solid var(--primary); font-style: italic }
.no-effect { font-size: 0.9rem }
