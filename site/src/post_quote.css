.quote { display: grid; gap: .15rem; margin: 0; padding-inline-start: .85rem; border-inline-start: 3px solid var(--border) }
figcaption { margin: 0; font-size: .85rem; color: var(--muted-foreground) }
blockquote { margin: 0; padding: 0; border: 0; white-space: pre-wrap; font-size: .925rem; color: var(--muted-foreground) }
small { font-style: italic }
