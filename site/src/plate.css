.paints { position: absolute; width: 0; height: 0 }
.face { stroke: #d9ecf7; stroke-width: 1.5 }
.groove { fill: none; stroke: #e9f6ff; stroke-opacity: 0.45; stroke-width: 0.8 }
.hub { fill: #5d86a5; stroke: #c8e0ef; stroke-width: 1.5 }

/* Whatever turns is less than a tenth of white brighter than the face, so it can't flash
   (test/flashing_bound_brightness.mjs). */
.fern { fill: none; stroke: #3a5878; stroke-width: 1.4; stroke-linecap: round }
.marking { fill: var(--marking, #1a50c4) }
