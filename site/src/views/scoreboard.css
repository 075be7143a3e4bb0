.scoreboard { display: grid; grid-template-columns: 14rem minmax(0, 1fr); gap: 1rem }
.company, .resident { border: 1px solid var(--border); border-radius: 14px }
.resident { padding: 0.5rem; background: var(--card) }

.company {
  display: grid;
  align-content: center;
  margin: 0;
  padding: 1rem 1.25rem;
  border-color: var(--input);
  border-style: dashed;
  color: var(--muted-foreground);
}

.scope { display: flex; flex-wrap: wrap; justify-content: space-between; gap: 0 1rem; padding: 0.15rem 0.75rem 0.4rem; font-size: 0.85rem }
.scope span { color: var(--muted-foreground) }
.scope button { min-height: 0; font-size: inherit; line-height: inherit }

.outcomes { display: grid; grid-template-columns: 1fr 2fr 1fr; gap: 0.5rem }
.with-late { grid-template-columns: 1fr 2fr 1fr 1fr }

.split {
  display: grid;
  grid-template-columns: 1.15fr 1fr;
  gap: 0.25rem;
  padding-inline: 0.5rem;
  border-inline: 1px solid var(--border);
}

.reasons { display: grid; gap: 0.25rem }

.outcome {
  display: grid;
  grid-template-columns: auto 1fr;
  align-content: center;
  align-items: baseline;
  gap: 0 0.5rem;
  padding: 0.3rem 0.75rem;
  border-radius: 9px;
  text-align: start;
  cursor: pointer;
}

.outcome:hover { background: var(--muted) }
.outcome[aria-pressed="true"] { background: var(--selected); box-shadow: inset 0 0 0 2px var(--brush) }
.name, .meaning { grid-column: 1 / -1 }
.name { font-size: 0.9rem; font-weight: 600 }
.count, .meaning { color: var(--muted-foreground); font-size: 0.82rem }
.count { white-space: nowrap }
strong { font: 600 2.3rem / 1.1 var(--font-heading); font-variant-numeric: lining-nums }
.reason .name { font-size: 0.82rem }
.reason strong { font-size: 1.15rem }

.outcome .name::before {
  content: "";
  display: inline-block;
  width: 0.75em;
  height: 0.75em;
  margin-inline-end: 0.45em;
  border-radius: 3px;
  background: var(--tone);
}

.impossible { --tone: linear-gradient(135deg, var(--not-offered) 50%, var(--no-way-out) 50%) }

.shares { display: flex; height: 0.7rem; margin: 0.5rem 0.75rem 0.4rem; overflow: hidden; border-radius: 1rem }
.shares span { background: var(--tone); transition: opacity 0.2s }
.faded { opacity: 0.25 }

@media (width < 76rem) { .figure { grid-template-columns: 1fr } }

@media (width < 64rem) {
  .scoreboard { grid-template-columns: minmax(0, 1fr) }
  .company { display: flex; flex-wrap: wrap; align-items: baseline; gap: 0 0.5rem; padding-block: 0.6rem }
  .company strong { font-size: 1.6rem }
}

@media (width < 46rem) {
  .outcomes { grid-template-columns: 1fr 1fr; gap: 0.25rem }
  .with-late .possible { grid-column: 1 / -1 }
  .split { grid-area: 2 / 1 / 3 / 3; grid-template-columns: 1fr 1fr; padding: 0.25rem 0 0; border: 0; border-top: 1px solid var(--border) }
  .outcome { padding-inline: 0.5rem }
  .reason { display: flex; flex-wrap: wrap }
  .reason .name { width: 100% }
  .figure .name { font-size: 0.82rem }
}
