.reported, .texts { gap: .5rem }
.with-sidebar { gap: 1rem }
h2 { font: 600 1.2rem var(--font-serif) }
h2 a:not(:hover) { color: inherit; text-decoration: none }
h3 { display: flex; align-items: center; gap: .4rem; font-size: .85rem; color: var(--primary-text) }
.card { gap: .75rem; padding: 1rem }
.report p { margin: 0 }
