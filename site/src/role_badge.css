.role-badge { flex: none; align-self: center; background: var(--foreground); color: var(--background) }
