.reported-copy { border-inline-start: 3px solid var(--primary-text) }
small { font-weight: 600; color: var(--primary-text) }
p { margin: 0 }
