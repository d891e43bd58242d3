.pad { display: grid; grid-template-columns: repeat(4, minmax(0, 1fr)); gap: 0.4rem }
.pad span { grid-column: 1 / -1; color: var(--muted-foreground); font-size: 0.8rem }
.pad button { height: 2.75rem; padding: 0; font-size: 1.15rem }
