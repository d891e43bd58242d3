span { display: flex; justify-content: space-between; align-items: baseline }
/* The number races with the thumb, so larger text mustn't enlarge its flicker. */
b { color: var(--tint); font-size: min(1.4rem, 24px); text-align: end }
input { width: 100%; accent-color: var(--tint) }
