.coming-changes { display: grid; gap: .75rem }
h2 { display: flex; align-items: center; gap: .5rem; font-size: 1rem }
.change { display: grid; gap: .35rem; padding: 1rem; border-top: 3px solid var(--coming) }
.starts { font-size: .8rem; font-weight: 600; color: var(--coming) }
h3 { font-size: .95rem }
h3 a { color: inherit; text-decoration: none }
h3 a:hover { text-decoration: underline }
