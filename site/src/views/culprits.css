.culprits { display: grid; grid-template-columns: minmax(0, 1fr); gap: 0.75rem }
.connection, .lost { display: flex; align-items: center; gap: 0.6rem }
.connection b { min-width: 10.5rem }
.connection small { color: var(--muted-foreground) }
.lost { justify-content: end }
.lost b { min-width: 2rem; text-align: end }
.track { display: flex; gap: 1px; width: clamp(6rem, 22vw, 20rem) }
.track span { min-width: 2px; height: 0.7rem; border-radius: 3px; background: var(--tone) }
.endings { display: block; color: var(--muted-foreground); white-space: normal }
footer { display: flex; flex-wrap: wrap; align-items: center; justify-content: space-between; gap: 0.5rem }
footer:empty { display: none }
footer button { margin-inline-start: auto }
.apart { padding-inline-start: 0.6rem; border-inline-start: 0.7rem solid var(--tone); font-size: 0.875rem }

@media (width < 60rem) { .connection small { display: none } }

/* Here the rows are cards, whose figures line up on the left. */
@media (width <= 48rem) {
  .lost { flex-direction: row-reverse; justify-content: left }
  .lost b { text-align: start }
}
