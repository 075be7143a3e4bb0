.diagram { margin: 1rem 0; font-size: 0.75rem }
.plot, .readings { position: relative; margin-inline-start: var(--gutter, 6rem) }
.plot { height: 12.5rem }
svg { width: 100%; height: 100% }
svg * { vector-effect: non-scaling-stroke }
polyline { fill: none; stroke-linecap: round; stroke-linejoin: round }

.sea { fill: light-dark(#dcecf3, #173643) }
.visit { fill: var(--possible); opacity: 0.4 }
.stop { stroke: var(--border) }
.run { stroke: var(--input); stroke-width: 1.2 }
.cancelled { stroke: var(--destructive); stroke-width: 1.8; stroke-dasharray: 3 4 }
.journey { stroke: var(--brush); stroke-width: 3 }

.place { position: absolute; right: calc(100% + 0.5rem); text-align: end; white-space: nowrap }
.plot .place { translate: 0 -50% }
.readings { height: 3lh }
.readings div { position: absolute; display: grid }
.readings span { color: var(--muted-foreground) }
.reading { translate: -50%; text-align: center }

figcaption { display: flex; flex-wrap: wrap; justify-content: center; gap: 0 1.2rem; margin-top: 0.6rem; color: var(--muted-foreground); font-size: inherit }
figcaption span::before { content: ""; display: inline-block; width: 1.2rem; margin-inline-end: 0.35rem; vertical-align: middle }
.key-journey::before { border-top: 3px solid var(--brush) }
.key-ran::before { border-top: 1px solid var(--input) }
.key-cancelled::before { border-top: 2px dashed var(--destructive) }
.key-visit::before { height: 0.7rem; background: var(--possible); opacity: 0.4 }

@media (width < 34rem) {
  .diagram { --gutter: 4.4rem; font-size: 0.62rem }
}
