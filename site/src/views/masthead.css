.masthead {
  position: relative;
  overflow: hidden;
  background: linear-gradient(#0f2b38, #24566a 70%, #4a8090);
  color: #f3f6f5;
}

/* The sea, which the first panel overlaps. */
.masthead::after {
  content: "";
  position: absolute;
  inset: auto 0 0;
  height: 2.75rem;
  background: #123c4e;
}

.inner {
  display: flex;
  align-items: end;
  justify-content: space-between;
  gap: 1rem;
  max-width: 80rem;
  margin-inline: auto;
  padding: 0 clamp(1rem, 2.5vw, 2rem) 2.75rem;
}

hgroup { max-width: 38rem; padding-block: 1.1rem 0.8rem }
h1 { color: inherit; font-size: clamp(1.9rem, 5vw, 2.6rem); line-height: 1.1 }
hgroup p { margin-block: 0.35rem 0.2rem; color: #dbe9ec; font-size: 0.98rem; line-height: 1.4 }
small { color: #c3dade }

svg { flex: none; width: min(46%, 36rem); overflow: visible }
.far { fill: #5b8a98; opacity: 0.4 }
.land { fill: #3f7355 }
.cliff { fill: #27454a }
.turf { fill: #8fbf6a }
.ferry { transform-origin: 328px 150px }

@media (prefers-reduced-motion: no-preference) {
  .ferry { animation: roll 2.2s ease-in-out 6 alternate }
}

@keyframes roll { to { rotate: -3deg; translate: 0 1px } }

@media (width < 56rem) {
  .inner { flex-direction: column; gap: 0 }
  hgroup { align-self: start; padding-bottom: 0 }
  svg { width: min(100%, 30rem) }
}
