/* It hangs from the top, so that its buttons stay put as the days change its height. */
.story { width: min(56rem, 100vw - 1rem); max-width: none; max-height: 94dvh; margin-top: 3dvh; padding: clamp(1rem, 3vw, 1.5rem) }
header { display: flex; align-items: start; gap: 0.1rem }
.steps { display: flex }
hgroup { flex: 1 }
hgroup p { font-size: 0.85rem }
h2 { font: 600 clamp(1.1rem, 4vw, 1.5rem) / 1.25 var(--font-heading) }
h3 { font-size: 1rem }

.account {
  padding: 0.7rem 1rem;
  border-inline-start: 0.5rem solid var(--tone);
  border-radius: 8px;
  background: color-mix(in srgb, var(--tone) 14%, transparent);
}

.ways { display: grid; grid-template-columns: repeat(auto-fill, minmax(min(100%, 20rem), 1fr)); gap: 1rem 2.5rem }
.ways:empty { display: none }
ol { margin: 0.25rem 0 0; padding: 0; list-style: none }
li { display: flex; align-items: center; gap: 0.75rem; margin: 0; padding-block: 0.35rem; border-top: 1px solid var(--border); font-size: 0.9rem }
li div { display: grid }
small { color: var(--muted-foreground) }
.fate { margin-inline-start: auto; text-align: end }
