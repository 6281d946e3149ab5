path { stroke-linejoin: round; }
.shoal { fill: none; stroke: #60cdc4; stroke-width: 3.4; opacity: 0.55; }
.surf { fill: none; stroke: #ffffffd0; stroke-width: 0.7; }
.sand { fill: #f7e3ae; }

.thumbnail { width: 100%; aspect-ratio: 1; border-radius: 0.4rem; background: #1b7ca3; }
