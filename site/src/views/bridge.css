.dashboard {
  display: flex;
  justify-content: space-between;
  align-items: center;
  gap: clamp(0.75rem, 2.6vw, 2.4rem);
  min-height: 72px;
  padding: 0.5rem clamp(0.75rem, 2vw, 1.5rem);
  user-select: none;
}

/* A finger on a button and another that moves would otherwise be a pinch, and the tap be lost. */
.switches { display: flex; gap: 0.4rem; touch-action: none; }
.switches .machine[aria-pressed="true"] { background: var(--gold); color: var(--navy); }

@media (pointer: coarse) {
  .machine { min-width: 2.75rem; }
}

.advice {
  position: absolute;
  inset: auto 0.75rem 0.9rem;
  width: fit-content;
  margin: 0 auto;
  padding: 0.45rem 1.1rem;
  border-radius: 1.2rem;
  background: #0c2438c0;
  text-align: center;
  pointer-events: none;
}
.advice.good { background: #17744a; font-weight: 600; }
.advice.urgent { background: #bf3219; font-weight: 600; }

/* The thumb stick has the bottom of a touch screen. */
@media (any-pointer: coarse) {
  .advice { inset: 0.6rem 0.75rem auto; font-size: 0.85rem; }
}

/* With its word under its icon, each of these is about as narrow as the buttons that have no word. */
@media (max-width: 1100px) {
  .switches .machine { flex-direction: column; gap: 0; padding: 0.15rem; font-size: 0.75rem; line-height: 1.2; }
}

@media (max-width: 640px) {
  .dashboard { padding-block: 0.45rem; }
  .switches { display: grid; grid-template-columns: auto auto; }
}

@media (max-height: 480px) {
  .dashboard { min-height: 0; padding-block: 0.25rem; }
}
