.fields { display: flex; flex-wrap: wrap; gap: 1rem }
.fields > :global(*) { flex: 1 1 6.5rem; min-width: 0 }
.fields > :global(:first-child) { flex: 3 1 12rem }

/* Its height is fixed, so that the buttons stay put as the numbers are typed. It fits five
   matchups, a line about the rest and their button. */
.what-if {
  height: 18.25rem;
  padding: 0.75rem 1rem;
  overflow-y: auto;
  border-radius: var(--radius);
  background: var(--muted);
  container-type: inline-size;
}

.what-if p { margin: 0 0 0.5rem }
