.replay-disc { width: 100%; max-width: 184px }
.outline { fill: none; stroke: #7d8b96; stroke-width: 2; stroke-dasharray: 4 3 }
.trail { fill: none; stroke: var(--tint); stroke-width: 2.5; stroke-linecap: round; stroke-linejoin: round }
.tag { fill: var(--tint) }
.tag path { stroke: var(--tint); stroke-width: 2 }
.shaft { fill: none; stroke: var(--pen); stroke-width: 4.5 }
.head { fill: var(--pen); stroke: #fff; stroke-width: 1.2; stroke-linejoin: round }

/* The spiral keeps its camera's color, so it keeps its dark ground too. */
@media (forced-colors: active) {
  .replay-disc { forced-color-adjust: none; border-radius: 50%; background: var(--well) }
}
