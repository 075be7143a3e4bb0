@import "stet/look";

@palette { color: #14606e }

:root {
  --font-heading: "Iowan Old Style", "Palatino Linotype", Palatino, Georgia, "Liberation Serif", serif;
  --paper: light-dark(#f1f3f0, #0d171c);
  --card: light-dark(#fff, #15232a);
  --background: var(--card);
  --popover: var(--card);
  --muted: light-dark(#f4f6f6, #1b2c35);
  --secondary: light-dark(#e9efef, #1f313a);
  --border: light-dark(#dde3e3, #283c46);
  --brush: light-dark(#12303c, #e3eef0);

  /* The outcomes differ in lightness as well as in hue. */
  --possible: light-dark(#4fb3a0, #2f9484);
  --not-offered: light-dark(#bfc8ce, #566772);
  --no-way-out: light-dark(#f0a72e, #f2b548);
  --home-late: light-dark(#6a6fdb, #d3ceff);
  --stranded: light-dark(#9c1f52, #ff6b9a);
}

/* A scroll bar that came and went with the page's height would move everything sideways. */
html { overflow-y: scroll }
body { background: var(--paper); font-variant-numeric: tabular-nums }
p { margin-block: 0 }

.dashboard {
  position: relative;
  display: grid;
  grid-template-columns: minmax(0, 1fr);
  align-content: start;
  gap: 1rem;
  max-width: 80rem;
  margin: -1.5rem auto 0;
  padding: 0 clamp(0.6rem, 2.5vw, 2rem) 3rem;
}

/* An element that's about one outcome has its name as a class, and draws with --tone. */
.possible { --tone: var(--possible) }
.not_offered { --tone: var(--not-offered) }
.no_way_out { --tone: var(--no-way-out) }
.home_late { --tone: var(--home-late) }
.stranded { --tone: var(--stranded) }

.panel {
  padding: 1.1rem clamp(1rem, 2vw, 1.5rem);
  border: 1px solid var(--border);
  border-radius: 14px;
  background: var(--card);
}

.panel > header {
  display: flex;
  flex-wrap: wrap;
  align-items: start;
  justify-content: space-between;
  gap: 0.5rem 1rem;
}

.panel h2 { font: 600 1.4rem / 1.25 var(--font-heading) }
.panel hgroup p { margin-top: 0.1rem; font-size: 0.875rem }

.explore { display: grid; grid-template-columns: minmax(0, 3fr) minmax(0, 2fr); gap: 1rem }

@media (width < 64rem) { .explore { grid-template-columns: minmax(0, 1fr) } }
