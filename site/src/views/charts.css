.charts { display: flex; flex-direction: column }
.caption { min-height: 2lh; margin-top: 0.1rem; color: var(--muted-foreground); font-size: 0.875rem }
.legend { display: flex; flex-wrap: wrap; margin: 0.2rem -0.45rem 0 }
.legend button { gap: 0.35rem; padding-inline: 0.45rem; font-size: 0.78rem; font-weight: 400 }
.legend button::before { content: ""; width: 0.7rem; height: 0.7rem; border-radius: 3px; background: var(--tone) }
.legend [aria-pressed="true"] { box-shadow: inset 0 0 0 1.5px var(--brush) }

.chart { display: flex; flex: 1; flex-direction: column; margin: 0.8rem 0 0 }
figcaption { font-size: 0.85rem; font-weight: 600 }
.bars { display: grid; flex: 1; grid-auto-columns: minmax(0, 1fr); grid-auto-flow: column }

.bar {
  display: grid;
  grid-template: minmax(4.6rem, 1fr) auto / minmax(0, 1fr);
  align-items: stretch;
  min-width: 0;
  padding: 1.2rem 0 0.1rem;
  border-radius: 6px;
  font-size: 0.72rem;
  text-align: center;
  white-space: nowrap;
  cursor: pointer;
}

.bar:hover { background: var(--muted) }
.bar[aria-pressed="true"] { background: var(--selected); font-weight: 700 }
.narrowed .bar[aria-pressed="false"] .part { opacity: 0.3 }
.column { display: flex; flex-direction: column-reverse; min-height: 0; contain: size; border-bottom: 1px solid var(--input) }
.part { flex: none; margin-inline: 12%; background: var(--tone); transition: opacity 0.2s }
.value { flex: none }
.band { padding-top: 0.15rem; color: var(--muted-foreground) }

@media (width < 30rem) { .chart-month .bar { font-size: 0.62rem } }
