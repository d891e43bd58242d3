.monitor { container-type: inline-size; display: grid; grid-template-columns: minmax(0, 1fr); gap: 0.5rem; align-content: space-between }
header { display: flex; flex-wrap: wrap; gap: 0 0.5rem; justify-content: space-between; align-items: center }
h2 { display: flex; flex-wrap: wrap; gap: 0 0.35rem; align-items: center; color: var(--tint) }
.rate { color: var(--muted-foreground); font-size: 0.8rem }
.rate b { color: var(--foreground); font-size: 1.1rem; text-align: end }

/* Whatever turns is capped in pixels, so that larger text can't enlarge its flicker. */
.screen { width: 100%; max-width: 200px; justify-self: center }
.corners { fill: none; stroke: var(--tint); stroke-opacity: 0.6; stroke-width: 1.5 }
/* Rings can't be brighter, or reach the rim, without flashing. So they're bold by their width. */
.rings { fill: none; stroke: var(--guess-ring, #006634); stroke-width: 8 }
.pointer { fill: var(--tint) }

.idle { grid-template-rows: auto 1fr auto; text-align: center }
.blank { display: grid; place-items: center; border-radius: 10px; background: var(--well); color: var(--line) }
.blank :global(svg) { width: 48px; height: 48px }

.filmstrip { display: grid; grid-template-columns: repeat(auto-fit, minmax(44px, 1fr)); gap: 2px; width: 100%; max-width: max(228px, 15rem); justify-self: center }
.filmstrip svg { width: 100%; background: var(--well); border-radius: 4px }
/* Where five frames don't fit in a row, the first row has three, so the last isn't left alone. */
@container (width < 228px) {
  .filmstrip { max-width: 148px }
}
@media (width < 390px) {
  .filmstrip { grid-template-columns: repeat(3, minmax(0, 1fr)) }
}
/* A filmstrip holds still, so it can be bright, except where a slider can race through speeds. */
:global(.page:not(.mode-lab)) .filmstrip { --marking: #8fc4ff; --guess-ring: #3fbf7f }

.meter { display: flex; gap: 0.6rem; align-items: center; justify-content: center; min-height: 2.6rem }
.meter :global(svg) { flex: none; width: 1.5rem; height: 1.5rem; color: var(--tint) }
.meter p { display: grid; line-height: 1.25 }
.meter span { color: var(--muted-foreground); font-size: 0.8rem }

@media (max-width: 40rem) {
  /* The screens are side by side here, and any larger would flicker over too much of one's sight. */
  .screen { max-width: 152px }
  .meter :global(svg) { display: none }
  .meter { font-size: 0.85rem; text-align: center }
}
