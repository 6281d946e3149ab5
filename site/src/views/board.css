.board {
  display: grid;
  flex: 1;
  grid-template: ". easel" 1fr "header easel" auto "panel easel" minmax(0, auto) ". easel" 1fr / 19rem minmax(0, 1fr);
  column-gap: 2rem;
  min-height: 0;
  padding: 1.5rem 2rem;
}
.board > :global(.easel) { grid-area: easel; }

header { display: flex; grid-area: header; justify-content: space-between; align-items: center; padding: 0.25rem; }
h1 { margin: 0; color: var(--sand); font-size: 2rem; line-height: 1.1; }

.panel { display: grid; grid-area: panel; align-content: start; gap: 1rem; padding: 0.75rem 0.25rem 0.25rem; overflow-y: auto; }
.panel > * { margin: 0; }

.tools { display: grid; grid-template-columns: repeat(4, 1fr); gap: 0.4rem; }
.tools button { flex-direction: column; gap: 0.2rem; height: auto; padding: 0.55rem 0; }
.tools button[aria-pressed="true"] { background: var(--sand); color: var(--navy); }

.measures { display: grid; grid-template-columns: 1fr 1fr; font-variant-numeric: tabular-nums; }
dt { color: var(--mist); font-size: 0.85rem; }
dd { margin: 0; font: 700 1.9rem / 1.15 var(--font-heading); }
.panel .limit { margin-top: -0.6rem; color: var(--mist); font-size: 0.9rem; }
.panel .missed { color: var(--coral); }

input { background: var(--navy-light); }
footer { display: grid; grid-template-columns: 1fr 1fr; gap: 0.5rem; }
footer .primary { grid-column: span 2; }

.hint { color: var(--mist); font-size: 0.85rem; line-height: 1.6; }

@media (pointer: coarse) {
  .hint span { display: none; }
}

@media (max-width: 960px), (max-height: 480px) {
  .board { grid-template-columns: 16rem minmax(0, 1fr); column-gap: 0.75rem; padding: 0.5rem 0.75rem; }
  h1 { font-size: 1.6rem; }
  .panel { gap: 0.75rem; padding-top: 0.4rem; }
  dd { font-size: 1.5rem; }
}

@media (orientation: portrait) {
  .board { grid-template: "header" 4rem "easel" auto "panel" minmax(0, 1fr) / 100%; padding: 0; }
  header { padding: 0 1rem; }
  .panel { gap: 1rem; padding: 1rem; }
}
