main > header { align-items: start }

.workbench { display: grid; gap: 2.5rem; align-items: start; grid-template-columns: minmax(0, 1fr) }

aside { padding: 1.25rem; border-radius: var(--radius); background: var(--muted) }

/* The notes stay in view beside whichever number is being edited. */
@media screen and (min-width: 64rem) {
  .workbench { grid-template-columns: repeat(2, minmax(0, 1fr)) }
  aside { position: sticky; top: 4.5rem; max-height: calc(100dvh - 5.5rem); overflow-y: auto }
}
