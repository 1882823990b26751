span { padding-inline: 0.45rem }

mark {
  padding: 0.2rem 0.45rem;
  border-radius: 0.35rem;
  color: var(--shift);
  background: color-mix(in oklab, var(--shift) 12%, transparent);
}

.matchup-grid { container-type: inline-size }

/* Numbers that have scrolled past would show in the padding, before the weapons' names. */
.matchup-grid :global(.pin-first) { margin-inline: 0; padding-inline: 0 }

/* The weapons' names stay in view as the grid scrolls, so there has to be room for any column
   beside them. */
.name, mark, .matchup-grid :global(thead th > span) {
  display: inline-block;
  width: max-content;
  max-width: 36cqi;
  white-space: normal;
  overflow-wrap: anywhere;
}

/* With a height, the creatures' names stay in view too, and any row has to fit under them. */
@media screen {
  .matchup-grid :global(.pin-first) { max-height: calc(100dvh - var(--look-bars) - 1rem) }
  .name, .matchup-grid :global(thead th > span) { max-height: 25dvh; overflow: hidden auto; vertical-align: middle }
}
