@import "stet/look";

@palette { color: #ffc933 }

.game { position: fixed; inset: 0; }
.sea { display: block; width: 100%; height: 100%; cursor: crosshair; touch-action: none; }
