/* The frame shows --span of the sea's 128 columns, from column --first. */
.easel { --span: 128; --first: 0; display: grid; place-items: center; min-width: 0; container-type: size; }

.frame {
  width: min(100cqw, 100cqh * var(--span) / 72);
  overflow: clip;
  border-radius: 0.6rem;
  box-shadow: 0 1rem 3rem #0008;
}
.frame:has(:focus-visible) { outline: 2px solid var(--gold); outline-offset: 2px; }

.map {
  position: relative;
  width: calc(100% * 128 / var(--span));
  margin-left: calc(-100% * var(--first) / var(--span));
  aspect-ratio: 128 / 72;
  outline: none;
  cursor: crosshair;
  touch-action: none;
  user-select: none;
}
canvas, svg { position: absolute; width: 100%; height: 100%; }

.beyond { fill: #0c243870; fill-rule: evenodd; }
.line { stroke: #ffffff28; stroke-width: 0.12; }
.edge { fill: none; stroke: var(--gold); stroke-width: 0.3; stroke-dasharray: 1.2 0.8; }
text { fill: var(--foam); font-size: 1.9px; dominant-baseline: central; }
.before { text-anchor: end; }

.brush { display: none; fill: #ffffff30; stroke: var(--navy); stroke-width: 0.3; }
.brush.erase { fill: #ff826650; stroke: #bf3219; }
.map:active .brush, .map:focus-visible .brush { display: inline; }

@media (hover: hover) {
  .map:hover .brush { display: inline; }
}

/* A small window leaves out the harbor, so that the field can be larger. */
@media (max-width: 960px), (orientation: portrait) {
  .easel { --span: 97.5; --first: 26; }
  text { font-size: 2.6px; }
}

@media (orientation: portrait) {
  .easel { aspect-ratio: var(--span) / 72; }
  .frame { border-radius: 0; box-shadow: none; }
}
