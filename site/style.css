@import "stet/look";

@palette { color: #ffa53d; gray: cool }

:root {
  --radius: 0.6rem;
  --font-heading: "Iowan Old Style", "Palatino Linotype", Georgia, "Liberation Serif", serif;
}

body { background: #0e1440 }

.stage { position: fixed; inset: 0; width: 100%; height: 100%; touch-action: none; cursor: crosshair }

/* Anything that's laid over the hill. */
.panel {
  position: relative;
  border: 1px solid #ffffff22;
  border-radius: 1rem;
  background: #0b1030e6;
  box-shadow: 0 1rem 3rem #05081a66;
}
