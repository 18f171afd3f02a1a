.post { display: grid; gap: .75rem; padding: 1rem 1.25rem .75rem; scroll-margin-top: 5rem }
header, footer { display: flex; align-items: center; gap: .65rem }
header > div { flex: 1; display: grid; line-height: 1.3 }
footer { flex-wrap: wrap; justify-content: space-between; min-height: 1.9rem }
a { font-size: .8rem; color: var(--muted-foreground); text-decoration: none; white-space: nowrap }
a:hover { color: var(--primary-text); text-decoration: underline }
.judged-by { display: inline-flex; align-items: center; gap: .35rem }
.signature { display: flex; flex-wrap: wrap; align-items: center; gap: 0 .5rem }
