.best { font-size: 0.85rem; }
.stars { color: var(--gold); }
