svg { position: absolute; inset: 0; width: 100%; height: 100%; overflow: visible }
path { vector-effect: non-scaling-stroke; transition: d 0.2s }
path.promised { fill: none; stroke: var(--muted-foreground); stroke-dasharray: 4 3 }
path.actual { fill: color-mix(in srgb, var(--possible) 50%, transparent); stroke: var(--possible); stroke-width: 1.5 }

.tick { position: absolute; inset-inline: 0; border-top: 1px solid color-mix(in srgb, var(--brush) 10%, transparent); padding-inline-start: 0.3rem; color: var(--muted-foreground); font-size: 0.7rem }
.top { top: 0 }
.half { top: 50% }

.key { margin-top: 0.2rem; color: var(--muted-foreground); font-size: 0.82rem }
.key span { margin-inline-start: 0.4rem; white-space: nowrap }
.key span::before { content: ""; display: inline-block; width: 1.1rem; margin-inline-end: 0.3rem; vertical-align: middle }
.key .promised::before { border-top: 1.5px dashed }
.key .actual::before { height: 0.7rem; border-radius: 3px; background: color-mix(in srgb, var(--possible) 60%, transparent) }

.advice { display: flex; flex-wrap: wrap; align-items: center; gap: 0.3rem 0.6rem; min-height: 2rem; margin-inline-start: auto; outline: 0; font-size: 0.875rem }
