.steady { display: inline-grid; font-variant-numeric: tabular-nums }
.steady > span { grid-area: 1 / 1 }
.spare { visibility: hidden; white-space: pre-line }
.spare::before { content: attr(data-text) }
/* Below the controls, only the lab has words that change under her hand. */
:global(.page:not(.mode-lab) .below) .spare { display: none }
