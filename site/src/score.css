.steps button { flex-direction: column; gap: 1px; flex-basis: 2.6rem; height: 2.6rem; line-height: 1.1 }
.stars, .star { display: flex; min-width: 0; max-width: 100% }
.star :global(svg) { width: 0.68rem; max-width: 100%; height: 0.68rem; fill: #ffffff30; stroke: none }
.earned :global(svg) { fill: var(--gold) }

.tally { display: flex; flex-wrap: wrap; gap: 0 0.75rem; justify-content: space-between; padding-top: 0.7rem; border-top: 1px solid var(--line); color: var(--muted-foreground); font-size: 0.85rem }
.tally b { color: var(--foreground) }

.milestone { display: flex; gap: 0.5rem; align-items: center; margin-top: 0.6rem; color: var(--gold); font-weight: 600 }
.milestone :global(svg) { flex: none }
