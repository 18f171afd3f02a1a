.removal {
  display: grid; gap: .75rem; padding: .85rem 1rem;
  border: 1px dashed color-mix(in srgb, var(--primary-text) 50%, transparent); border-radius: var(--radius);
  background: color-mix(in srgb, var(--primary) 5%, var(--card));
}
.verdict { display: flex; align-items: center; gap: .5rem; font-size: .85rem; font-weight: 600; color: var(--primary-text) }
.note { font-size: .9rem }
details { padding: 0; border: 0 }
summary { padding-block: .25rem; font-size: .85rem; font-weight: 400; color: var(--muted-foreground) }
