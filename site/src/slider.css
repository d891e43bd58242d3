span { display: flex; justify-content: space-between; align-items: baseline }
b { color: var(--tint); font-size: 1.4rem; text-align: end }
input { width: 100%; accent-color: var(--tint) }
