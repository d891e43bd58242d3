.replay { display: grid; grid-template-columns: repeat(2, minmax(0, 1fr)); gap: 0.5rem 0.75rem }
header, .legend { grid-column: 1 / -1 }
header { display: flex; flex-wrap: wrap; gap: 0.25rem 0.75rem; align-items: center }
header input { flex: 1 1 8rem; width: auto; min-width: 0 }
header button { min-width: 7.5rem }
.slowdown, .legend { color: var(--muted-foreground); font-size: 0.8rem }

.pair { display: grid; grid-template-columns: repeat(2, minmax(0, 1fr)); align-content: start; padding: 0.5rem; border-radius: 10px; background: var(--well) }
h3 { grid-column: 1 / -1; color: var(--tint); font: 600 0.9rem var(--font-sans); text-align: center }
figure { display: grid; justify-items: center; align-content: start; margin: 0 }
figcaption { display: grid; margin: 0; color: var(--muted-foreground); font-size: 0.8rem; line-height: 1.35; text-align: center }
figcaption b { color: var(--foreground); font-size: 0.95rem }
.working { color: var(--tint) }

.alone figure { grid-column: 1 / -1; grid-template-columns: subgrid; align-items: center }
.alone figcaption { justify-self: start; padding-inline-start: 0.75rem; font-size: 0.9rem; line-height: 1.5; text-align: start }

@media (max-width: 40rem) {
  .replay { grid-template-columns: minmax(0, 1fr) }
}
