.briefing {
  position: absolute;
  inset: auto 0.75rem 3.6rem;
  display: grid;
  gap: 0.6rem;
  width: fit-content;
  margin: 0 auto;
  padding: 0.8rem 1.3rem;
  border-radius: 0.8rem;
  background: #0c2438d8;
  pointer-events: none;
}
.briefing p { margin: 0; overflow-wrap: anywhere; }
.briefing b { margin-right: 0.4rem; color: var(--sand); font: 700 1.25rem var(--font-heading); }

.keys { display: flex; flex-wrap: wrap; gap: 0.6rem 1.6rem; margin: 0; font-size: 0.85rem; }
dt { color: var(--gold); font-weight: 700; }
dd { display: flex; align-items: center; gap: 2px; margin: 0; white-space: pre; }

.pause { width: min(32rem, 100% - 1.5rem); max-width: none; }
.pause h2 { color: var(--sand); font-size: 1.6rem; }
.pause .keys { display: grid; grid-template-columns: 1fr 1fr; }
.pause p { margin: 0; color: var(--mist); }
.pause p + p { margin-top: 0.6rem; }
/* As with the switches, a tap mustn't become half of a pinch. A short window still has to scroll. */
footer { display: grid; grid-template-columns: repeat(4, 1fr); gap: 0.5rem; touch-action: pan-y; }

.legend { display: grid; gap: 0.4rem; margin: 1.2rem 0; padding: 0; list-style: none; }
.legend li { display: flex; align-items: center; gap: 0.7rem; margin: 0; }
/* These match the canvas, which keeps its colors in high contrast. */
.legend i { flex: none; width: 1.8rem; height: 1.2rem; border-radius: 0.3rem; forced-color-adjust: none; }
.dry { background: #f7e3ae; }
.wet { background: #bf9c68; }
.rock { background: #206280; }
.shallow { background: repeating-linear-gradient(135deg, #6ccbc2 0 5px, #ee7f62 5px 7px); }

@media (max-width: 520px) {
  footer { grid-template-columns: 1fr 1fr; }
}

.touch { display: none; }

@media (pointer: coarse) {
  .touch { display: block; }
  .keys, .pause .keys { display: none; }
  .briefing { inset: auto 0.75rem 1rem 9.75rem; padding: 0.7rem 0.9rem; gap: 0.3rem; font-size: 0.9rem; }
}
