.rig { display: grid; gap: 0.5rem; justify-items: center; align-content: space-between; border-color: transparent; background: none }
h2 { color: var(--ice); line-height: 1.65rem }
svg { width: 100%; max-width: 264px; overflow: visible }

.base { fill: #1b2a40; stroke: #33496a }
.base-edge { fill: #111d2f; stroke: #263a57 }
.magnet path { fill: #46566e }
.magnet ellipse { fill: #d0707c; stroke: #ffffff40 }
.magnet.south ellipse { fill: #a9b8cc }
.field { fill: none; stroke: var(--ice); stroke-opacity: 0.3; stroke-dasharray: 1 5; stroke-linecap: round; stroke-width: 1.5 }
.arrow { fill: none; stroke: var(--ice); stroke-opacity: 0.7; stroke-width: 1.5; stroke-linecap: round; stroke-linejoin: round }

.edge { fill: #6892b2; stroke: #b4d4e8 }
.smear { fill: none; stroke: #6fa8e8; stroke-opacity: 0.3; stroke-width: 26 }
.smear + .smear { stroke-opacity: 0.3; stroke-width: 84 }
.streak { fill: none; stroke: #f0faff; stroke-opacity: 0.35; stroke-width: 1.5 }

.floating { animation: bob 3.2s ease-in-out infinite alternate }
.mist { opacity: 0; animation: sink 6s linear infinite }
.mist:nth-of-type(2) { animation-delay: -3s }
.mist:nth-of-type(3) { animation-delay: -1.5s }
.mist:nth-of-type(4) { animation-delay: -4.5s }
:global(.paused) :is(.floating, .mist) { animation-play-state: paused }

@keyframes bob { to { transform: translateY(-6px) } }
@keyframes sink { 35% { opacity: 0.7 } to { transform: translateY(46px) } }

.truth { display: grid; align-content: center; min-height: 2.6rem; line-height: 1.25; text-align: center }
.truth span { color: var(--muted-foreground); font-size: 0.8rem }
.truth b { color: var(--ice) }

/* On a phone the disc is a strip above the cameras, which leaves room for the choices. */
@media (max-width: 40rem) {
  .rig { grid-area: 1 / 1 / 2 / 3; grid-template-columns: 104px auto; gap: 1.25rem; justify-content: center; padding: 0 }
  h2 { display: none }
}
