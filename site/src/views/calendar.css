.months, .year { display: grid; align-items: center }
.months { grid-template-columns: repeat(12, 1fr); margin: 0.75rem 2% 0 0; color: var(--muted-foreground); font-size: 0.75rem; text-align: center }
.year { gap: 0.15rem; margin-bottom: 0.45rem }
h3 { font: 600 0.85rem var(--font-sans) }
h3 small { margin-inline-start: 0.3rem; color: var(--muted-foreground); font-size: 0.78rem; font-weight: 400 }
svg { width: 100%; overflow: visible; cursor: pointer }
.cursor { fill: none; stroke: var(--brush); stroke-width: 1.6; pointer-events: none }
.years { border-radius: 4px; outline-offset: 4px }
.blank { fill: var(--muted) }
.days { fill: var(--tone); transition: opacity 0.2s }
.faded { opacity: 0.14 }

/* The line that names a day stays in sight, and a year that the keys scroll to stops clear of it. */
header { position: sticky; top: 0; z-index: 1; margin-block: -0.4rem; padding-block: 0.4rem; background: var(--card) }
.year { scroll-margin-block: 5.5rem 0.5rem }

/* The line keeps its height as its words change, so the squares stay under the pointer. */
@media (width < 34rem) { .readout { min-height: 2lh } }
