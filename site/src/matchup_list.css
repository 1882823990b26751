.matchups { margin: 0; padding: 0; list-style: none }

.biggest { display: grid; gap: 0.5rem }
.folded { margin: 0; font-weight: 600 }
.fold { justify-self: start; margin: 0; text-align: start; white-space: normal; overflow-wrap: anywhere }

li {
  display: grid;
  grid-template-columns: minmax(0, 1fr) auto minmax(9.5rem, auto);
  align-items: center;
  gap: 1rem;
  margin: 0;
  padding-block: 0.45rem;
  border-top: 1px solid var(--border);
}

li:last-child { padding-bottom: 0 }
.opponent, .cause { overflow-wrap: anywhere }
.cause { display: block; color: var(--muted-foreground) }

.hits { color: var(--muted-foreground); font-variant-numeric: tabular-nums; text-align: end }
.hits b { color: var(--shift, var(--foreground)); font-weight: 600 }

.pips, .bar { display: flex; gap: 3px }
.bar { width: 177px }
.pips i { width: 6px; height: 14px; border-radius: 2px; transform: skewX(-15deg); background: color-mix(in oklab, var(--muted-foreground) 40%, transparent) }
.pips .added { background: var(--shift) }
.pips .saved { background: none; box-shadow: inset 0 0 0 1.5px var(--shift) }

@container (max-width: 30rem) {
  li { grid-template-columns: minmax(0, 1fr) auto }
  .pips { display: none }
}
