.note { color: var(--muted-foreground); font-size: 0.8rem }
