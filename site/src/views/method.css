.method { padding: 1rem clamp(1rem, 2vw, 1.5rem) 0; font-size: 0.875rem }
h2 { font: 600 1.4rem / 1.25 var(--font-heading) }
.method > p { margin-top: 0.2rem; color: var(--muted-foreground) }
dl { display: grid; grid-template-columns: repeat(auto-fit, minmax(12.5rem, 1fr)); gap: 1rem 1.5rem; margin-block: 0.9rem 1.5rem }
dl div { padding-top: 0.5rem; border-top: 4px solid var(--tone) }
dt { color: var(--foreground); font-weight: 600 }
dd { margin: 0.2rem 0 0; color: var(--muted-foreground) }
footer { display: flex; flex-wrap: wrap; align-items: center; gap: 0.5rem 1rem; color: var(--muted-foreground) }
footer button { border: 1px solid var(--input); background: var(--card) }
