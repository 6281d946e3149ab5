.gauges {
  display: grid;
  flex: 1;
  grid-template-columns: 1fr 1fr 1fr minmax(13.5rem, 1.1fr);
  gap: 0.5rem clamp(0.65rem, 2.6vw, 2.4rem);
  max-width: 72rem;
  /* With this, digits are as wide in any device's font as in Arial. */
  font-size-adjust: ch-width 0.556;
  font-variant-numeric: tabular-nums;
  white-space: nowrap;
}

.gauge { display: grid; gap: 3px; min-width: 0; container-type: inline-size; }
p { display: flex; justify-content: space-between; align-items: baseline; column-gap: 0.4rem; min-width: 0; margin: 0; font-size: 0.85rem; line-height: 1.2; white-space: nowrap; }
b { font-size: 1.2rem; }
/* The longest, "540,000 dug, 540,000 laid", is 11.6 em wide, so at 8.4cqi it fills 97% of a gauge. */
small { color: var(--mist); font-size: min(0.75rem, 8.4cqi); line-height: 0.9rem; }
.name { max-width: 100%; overflow: hidden; text-overflow: ellipsis; white-space: nowrap; }
.alarm { color: var(--coral); }

.bar { position: relative; height: 8px; border-radius: 4px; background: var(--navy-light); }
.level { height: 100%; border-radius: inherit; background: var(--sand); }
.island .level { background: #a5cc78; }
.tide .level { background: var(--lagoon); }

.goal {
  position: absolute;
  top: 50%;
  translate: -50% -54%;
  color: var(--mist);
  font-size: 1rem;
  line-height: 1;
  text-shadow: 0 0 3px var(--navy), 0 0 3px var(--navy);
}
.goal.met { color: var(--gold); }

/* Forced colors drop every background that isn't one of the system's. */
@media (forced-colors: active) {
  .bar { outline: 1px solid CanvasText; }
  .gauge .level { background: Highlight; }
}

.keel { grid-template-columns: auto 1fr; column-gap: 0.7rem; }
.keel p, .keel small { grid-column: 2; align-self: center; }
.side-view { grid-area: 1 / 1 / 3; height: 3.2rem; border-radius: 6px; }
.sky { fill: #cfe9f0; }
.cabin { fill: #22313f; }
.hull { fill: #d8402a; }
.water { fill: #1e8bab; opacity: 0.6; }
.bottom { fill: #dcb970; }

@media (max-width: 960px) {
  .gauges { grid-template-columns: repeat(4, 1fr); }
  .keel { grid-template-columns: 1fr; }
  .keel p, .keel small { grid-column: 1; }
  .side-view { display: none; }
  p { font-size: 0.75rem; }
  b { font-size: 0.95rem; }
  small { font-size: min(0.68rem, 8.4cqi); line-height: 0.8rem; }
}

@media (max-width: 640px) {
  .gauges { grid-template-columns: 1fr 1fr; }
}

/* This goes by the gauge's width and not its text, so that the sea doesn't jump as a figure grows. */
@container (max-width: 7.3rem) {
  p { flex-direction: column; }
  small { height: 2lh; font-size: 0.68rem; white-space: normal; text-wrap: balance; }
}
