.months, .year { --gutter: 1.75rem; display: grid; align-items: center }
.months { grid-template-columns: repeat(12, 1fr); margin: 0.75rem 2% 0 var(--gutter); color: var(--muted-foreground); font-size: 0.75rem; text-align: center }
.year { grid-template-columns: var(--gutter) minmax(0, 1fr); gap: 0.15rem 0; margin-bottom: 0.45rem }
h3 { grid-column: 1 / -1; font: 600 0.85rem var(--font-sans) }
h3 small { margin-inline-start: 0.3rem; color: var(--muted-foreground); font-size: 0.78rem; font-weight: 400 }
svg { width: 100%; overflow: visible; cursor: pointer }
.cursor { fill: none; stroke: var(--brush); stroke-width: 1.6; pointer-events: none }
.blank { fill: var(--muted) }
.days { fill: var(--tone); transition: opacity 0.2s }
.faded { opacity: 0.14 }

/* The names take their height from the squares. On a phone there's only room for every other one. */
.weekdays { display: grid; grid-template-rows: repeat(7, minmax(0, 1fr)); align-items: center; align-self: stretch; contain: size; color: var(--muted-foreground); font-size: 0.62rem; line-height: 1 }
@media (width < 40rem) { .weekdays span:nth-child(even) { visibility: hidden } }

/* The line that names a day stays in sight, and a year that the keys scroll to stops clear of it. */
header { position: sticky; top: 0; z-index: 1; margin-block: -0.4rem; padding-block: 0.4rem; background: var(--card) }
.year { scroll-margin-block: 5.5rem 0.5rem }

/* The line keeps its height as its words change, so the squares stay under the pointer. */
@media (width < 34rem) { .readout { min-height: 2lh } }

@media (width < 30rem) { .months { font-size: 0.62rem } }
