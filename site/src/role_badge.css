.role-badge { flex: none; background: var(--primary); color: var(--primary-foreground) }
