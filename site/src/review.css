.choice span { font-size: 0.85rem; line-height: 1.3; white-space: normal }
.choice:is(.right, .wrong) { border-color: var(--tone) }
.choice:is(.right, .wrong) b { color: var(--tone) }
