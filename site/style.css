@import "stet/look";

@palette { color: #ffc933; gray: cool }

:root {
  --navy: #0c2438;
  --navy-light: #1b3d57;
  --navy-hover: #275373;
  --foam: #f4f7f5;
  --mist: #a9c3d3;
  --sand: #f7d98a;
  --gold: #ffc933;
  --lagoon: #4cc4d4;
  --coral: #ff8266;
  --font-heading: "Iowan Old Style", "Palatino Linotype", Palatino, Georgia, "Liberation Serif", serif;
  --background: var(--navy);
}

.game {
  position: fixed;
  inset: 0;
  display: flex;
  flex-direction: column;
  background: var(--navy);
  color: var(--foam);
  outline: none;
}

.stage { position: relative; flex: 1; min-width: 0; min-height: 0; }

@media (min-width: 641px) {
  .game:has(.title) { flex-direction: row; }
}

button:not(.primary, .plain) { border: 0; background: var(--navy-light); color: var(--foam); }
button:not(.primary, .plain):hover { background: var(--navy-hover); }
kbd kbd { border-color: #ffffff55; background: var(--navy-light); color: var(--foam); }

dialog { color: var(--foam); background: var(--navy); overflow-wrap: anywhere; }
dialog.confirm h2 { color: var(--sand); }
dialog.confirm p { color: var(--mist); }
dialog.confirm button.danger { background: #bf3219; }

.toast { border-color: transparent; background: #17744a; color: var(--foam); font-weight: 600; }
.toast[data-kind="error"] { background: #bf3219; }
.toasts .toast button { background: none; }

/* The briefing and the thumb stick have the bottom of the sea. */
.game:has(.dashboard) .toasts { --toasts-inset: 9.5rem 1rem auto auto; }
