.whoami { flex-wrap: nowrap; justify-content: space-between }
.whoami a { display: flex; align-items: center; gap: 0.6rem; min-width: 0; color: inherit; text-decoration: none }
.whoami span { line-height: 1.25; overflow-wrap: anywhere }
.whoami small { display: block; color: var(--muted-foreground) }
.other-buttons { margin-inline-end: auto }
