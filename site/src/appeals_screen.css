.appealed { gap: .5rem }
h2 { font: 600 1.2rem var(--font-serif) }
h2 a:not(:hover) { color: inherit; text-decoration: none }
