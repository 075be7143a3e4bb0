.errands, .fields, .fields label { display: flex; align-items: center; gap: 0.5rem }
.errands, .fields { flex-wrap: wrap }
.errands button { border-radius: 2rem }
.fields { gap: 0.5rem 1.25rem; margin-top: 0.6rem }
.fields label { font-size: 0.875rem; white-space: nowrap }
.fields select { width: auto }
.transfer input { width: 7rem }
.transfer output { min-width: 3.2rem; font-weight: 400 }
.errands [aria-pressed="true"] { background: var(--brush); color: var(--card) }

/* On a phone each of these lists has its own line, so they're lined up. */
@media (width < 30rem) {
  .limits label { flex-basis: 100%; justify-content: space-between }
  .limits select { width: 8.5rem }
}
