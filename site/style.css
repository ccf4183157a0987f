@import "stet/look";

@palette { color: #ffa53d; gray: cool }

.stage { position: fixed; inset: 0; width: 100%; height: 100%; touch-action: none }
