.title {
  display: grid;
  align-content: safe center;
  gap: 1rem;
  order: -1;
  width: min(26.5rem, 55%);
  padding: 1.25rem 2rem;
  overflow-y: auto;
}

h1 { margin: 0; color: var(--sand); font-size: 2.75rem; line-height: 1; letter-spacing: -0.01em; }
h1 small { display: block; color: inherit; font-size: 0.5em; font-style: italic; font-weight: 400; }
.pitch { margin: 0; font-size: 0.95rem; line-height: 1.5; }
/* The suggested job has the focus, and may have scrolled the top of the title away. */
.bad-link { position: sticky; top: 0; z-index: 1; margin: 0; padding: 0.5rem 0.85rem; border-radius: 0.6rem; background: #bf3219; font-weight: 600; }

.jobs { display: grid; gap: 0.45rem; margin: 0; padding: 0; list-style: none; }

.job {
  display: grid;
  grid-template-columns: 1.4rem 1fr auto;
  gap: 0.1rem 0.6rem;
  align-items: baseline;
  width: 100%;
  padding: 0.6rem 0.85rem;
  border-radius: 0.6rem;
  background: var(--navy-light);
  text-align: start;
  white-space: normal;
  cursor: pointer;
}
.job:hover { background: var(--navy-hover); }
.job b { font-size: 1rem; }
.job small { grid-column: 2 / 4; color: var(--mist); font-size: 0.8rem; line-height: 1.3; }
.number { grid-row: 1 / 3; align-self: center; font: italic 1.7rem var(--font-heading); opacity: 0.7; text-align: center; }

.job.suggested { background: var(--gold); color: var(--navy); }
.job.suggested:hover { background: #ffd866; }
.job.suggested small, .job.suggested :global(.stars) { color: inherit; }

@media (max-width: 640px) {
  .title { order: 1; width: auto; height: 60%; padding: 1rem 1.1rem; }
  h1 { font-size: 2.1rem; }
}
