.result {
  display: grid;
  flex: 1;
  grid-template-columns: minmax(0, 1fr) 19rem;
  gap: 2rem;
  align-items: safe center;
  padding: 1.5rem 2rem;
  overflow-y: auto;
}

/* The chart is as large as fits, both across and down, with its zoom buttons in a row below it. */
.sheet {
  justify-self: center;
  width: min(100%, (100dvh - 5.5rem) * 1632 / 1080);
}
.sheet :global(.zoomable-frame) { box-shadow: 0 1rem 3rem #0008; }
.sheet :global(.zoomable-buttons) { position: static; justify-content: end; margin-top: 0.5rem; }
.chart { display: block; width: 100%; }

.report { display: grid; gap: 1rem; }
.report > * { margin: 0; }
h1 { color: var(--sand); font-size: 2rem; line-height: 1.1; outline: none; }

.goals { display: grid; padding: 0; color: var(--mist); list-style: none; }
.goals li { display: flex; align-items: center; gap: 0.6rem; margin: 0; }
.goals span { font-size: 1.7rem; line-height: 1.15; }
.met { color: var(--foam); }
.met span { color: var(--gold); }

.totals { display: block; font-variant-numeric: tabular-nums; }
.totals div { display: flex; justify-content: space-between; align-items: baseline; padding: 0.3rem 0; border-top: 1px solid var(--navy-light); }
dt { color: var(--mist); }
dd { margin: 0; font-weight: 600; }

input { background: var(--navy-light); }
footer { display: grid; grid-template-columns: 1fr 1fr; gap: 0.5rem; }
footer > :first-child:nth-last-child(odd) { grid-column: span 2; }

@media (prefers-reduced-motion: no-preference) {
  .sheet { animation: unroll 0.7s ease-out; }
}
@keyframes unroll { from { clip-path: inset(0 100% 0 0); } to { clip-path: inset(0); } }

@media (max-width: 760px) {
  .result { grid-template-columns: minmax(0, 1fr); align-content: start; gap: 1.2rem; padding: 0.75rem; }
}

/* Here the report is taller than the window, and a chart centered on it would run off the bottom. */
@media (max-height: 620px) {
  .sheet { align-self: start; }
}
