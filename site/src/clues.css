.pad { --pad-columns: 5 }
.pad .filmed { border-color: var(--tint); color: var(--tint) }

.clues { display: grid; gap: 0.15rem; margin: 0; padding: 0; list-style: none }
.clues li { margin: 0 }
.clues span { color: var(--tint) }

.suspects { grid-template-columns: repeat(auto-fill, minmax(4.6rem, 1fr)) }
.pad .suspect { display: grid; gap: 0; place-content: center; height: 3.1rem; border-radius: 10px; line-height: 1.2; text-align: center }
.suspect b { font-size: 1.3rem }
.suspect small { color: var(--muted-foreground); font-size: 0.75rem }
.pad .suspect.crossed { border-color: var(--line); background: none; color: var(--muted-foreground) }
.crossed b { font-weight: 400; text-decoration: line-through 2px var(--wrong) }
.pad .suspect:disabled { opacity: 1 }
.pad .suspect:is(.right, .wrong) { border-color: var(--tone); color: var(--tone) }
