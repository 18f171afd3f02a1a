.threads { margin: 0; padding: 0; list-style: none; overflow: hidden }
li { position: relative; display: flex; align-items: center; gap: .85rem; padding: .85rem 1rem }
li + li { border-top: 1px solid var(--border) }
li:hover { background: var(--muted) }
li > div { flex: 1; display: grid; gap: .1rem }
.thread-title { font: 600 1.15rem/1.3 var(--font-serif); color: inherit; text-decoration: none }
.thread-title::after { content: ""; position: absolute; inset: 0 }
.replies { font-size: .85rem; white-space: nowrap }
.removed { font-style: italic; font-weight: 400; color: var(--muted-foreground) }
