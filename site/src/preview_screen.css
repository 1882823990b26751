/* It comes first, so that a phone shows it above the notes. */
@media (min-width: 60rem) {
  .with-aside { grid-template-columns: minmax(0, 1fr) 19rem }
  .release { order: 1; position: sticky; top: 5rem; max-height: calc(100dvh - 6rem); overflow-y: auto }
}

.since { overflow-wrap: anywhere }
