span { padding-inline: 0.45rem }

mark {
  padding: 0.2rem 0.45rem;
  border-radius: 0.35rem;
  color: var(--shift);
  background: color-mix(in oklab, var(--shift) 12%, transparent);
  white-space: nowrap;
}
