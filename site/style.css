@import "stet/look";

@palette { color: #ffa53d; gray: cool }

:root {
  /* The canvases have this color as `night`, in picture/pen.stet. */
  --night: #0b1030;
  --night-veil: color-mix(in srgb, var(--night) 80%, transparent);
  --radius: 0.6rem;
  --font-heading: "Iowan Old Style", "Palatino Linotype", Georgia, "Liberation Serif", serif;
}

/* The page is always dark, and its panels take their color from the night sky. */
main.dark {
  --background: var(--night);
  --card: var(--night);
  --popover: var(--night);
  --muted-foreground: #aab4d8;
}

body { background: #0e1440 }
h1, h2, h3, p { margin: 0 }

.stage { position: fixed; inset: 0; width: 100%; height: 100%; touch-action: none; cursor: crosshair }

/* Anything that's laid over the hill. */
.panel {
  position: relative;
  border: 1px solid #ffffff22;
  border-radius: 1rem;
  background: var(--background);
  box-shadow: 0 1rem 3rem #05081a66;
}

/* Fills the window, and scrolls a panel that's taller. */
.backdrop { position: fixed; inset: 0; display: flex; padding: clamp(0.4rem, 1.5vw, 1rem); overflow-y: auto }

/* A row of labeled figures. */
.facts { display: flex; justify-content: space-between; gap: 1rem; margin: 0; padding: 0.6rem 0; border-block: 1px solid #ffffff22 }
.facts div { display: block }
.facts dt { font-size: 0.75rem; color: var(--muted-foreground) }
.facts dd { margin: 0; font-size: 1.1rem; font-weight: 600 }

/* With forced colors, the look gives a pressed button a pair of the system's, which must stay a pair. */
@media not (forced-colors: active) {
  button:is(.actions *, .icon):not(.primary) { background: #272e5c }
  button:is(.actions *, .icon):not(.primary):hover { background: #363f78 }
}

.actions { display: flex; flex-wrap: wrap; gap: 0.6rem }
.actions button { flex: 1 1 auto; min-height: 2.75rem; font-size: 1rem; white-space: nowrap }

.corner { position: fixed; top: 0.75rem; right: 0.75rem; display: flex; flex-direction: column; gap: 0.5rem }
.corner[hidden] { display: none }

/* The tour couldn't be saved. This stays up in a flight, so it's thin, and the pointer goes through it. */
.tour-warning { position: fixed; inset: 0 0 auto; background: #ffe45c; color: var(--night); font-size: 0.75rem; font-weight: 600; line-height: 1.1rem; text-align: center; pointer-events: none }
.corner:has(~ .tour-warning) { top: 1.5rem }
