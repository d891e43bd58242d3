.method { display: grid; gap: 0.6rem }
ol { display: grid; grid-template-columns: repeat(auto-fit, minmax(min(13rem, 100%), 1fr)); gap: 0.6rem; margin: 0; padding: 0; list-style: none }
ol li { display: flex; flex-direction: column; gap: 0.25rem; margin: 0; padding: 0.7rem 0.85rem; border-radius: 10px; background: var(--well); color: var(--muted-foreground); counter-increment: step }
ol b { color: var(--foreground) }
ol b::before { content: counter(step) ". " }
ol i { margin-top: auto; color: var(--ice); font-style: normal }
