.drawn, ul { display: grid; gap: 0.45rem; margin: 0; padding: 0; list-style: none; }

#draw { padding-block: 0.6rem; border-radius: 0.6rem; color: var(--sand); font-size: 1rem; font-weight: 700; }

.kept {
  display: grid;
  grid-template-columns: 5rem minmax(0, 1fr) auto;
  gap: 0.1rem 0.75rem;
  align-items: baseline;
  margin: 0;
  padding: 0.6rem 0.85rem 0.6rem 0.6rem;
  border-radius: 0.6rem;
  background: var(--navy-light);
}
.kept > :global(.thumbnail) { grid-row: 1 / 4; align-self: center; }
b { font-size: 1rem; line-height: 1.3; overflow-wrap: anywhere; }
small { grid-column: 2 / 4; color: var(--mist); font-size: 0.8rem; line-height: 1.3; }

.actions { display: flex; grid-column: 2 / 4; gap: 0.4rem; margin-top: 0.3rem; }
.actions button { flex: 1; padding-inline: 0; background: var(--navy); font-size: 0.85rem; }
.actions button:hover { background: var(--navy-hover); }
.actions .start { color: var(--gold); font-weight: 700; }
