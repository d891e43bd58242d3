.choice span { display: grid; line-height: 1.25 }
.choice small { color: var(--muted-foreground) }
.crossed .choice { opacity: 0.4 }
.crossed b { text-decoration: line-through }
