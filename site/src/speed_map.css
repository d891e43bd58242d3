.speed-map { display: grid; gap: 0.2rem }
/* The rows' scales hang in the margin. */
svg { width: calc(100% - 1.25rem); margin: 0.4rem 0 0 1.25rem; overflow: visible }
.both { fill: var(--ice); fill-opacity: 0.16 }
.axis { stroke: var(--line) }
.bar { stroke: #5a6f8d; fill: #5a6f8d; stroke-width: 1.5 }
.bar.fits { stroke: var(--tint); fill: var(--tint); stroke-width: 4 }
.name { fill: var(--tint); font-size: 0.8rem; font-weight: 600 }
.scale text { fill: var(--muted-foreground); font-size: 0.8rem; text-anchor: end; dominant-baseline: central }
.labels line { stroke: var(--ice); stroke-opacity: 0.25; stroke-dasharray: 2 3 }
.labels text { fill: var(--foreground); font-size: 0.8rem; text-anchor: middle }
p { font-size: 0.8rem }
.legend { color: var(--muted-foreground) }
.lists { font-weight: 600 }
.fitting { display: block; color: var(--tint) }
.tight text:nth-of-type(even) { transform: translateY(0.8rem) }

/* Neighboring speeds would overlap on a phone, so every other label drops a line. */
@media (max-width: 40rem) {
  svg { margin-bottom: 0.25rem }
  .crowded text:nth-of-type(even) { transform: translateY(0.8rem) }
}

/* Forced colors replace the background, but leave an SVG's own colors alone. */
@media (forced-colors: active) {
  .name, .scale text, .labels text, .both { fill: CanvasText }
  .axis { stroke: CanvasText; stroke-opacity: 0.25 }
  .labels line { stroke: CanvasText }
  .bar, .bar.fits { stroke: CanvasText; fill: CanvasText }
  .bar:not(.fits) { opacity: 0.55 }
}
