/* The pointer flies the jumper, so it has to reach the canvas through all of this. */
.hud {
  position: fixed;
  inset: 0;
  display: flex;
  flex-direction: column;
  align-items: center;
  gap: 0.5rem;
  padding: 1rem;
  pointer-events: none;
  user-select: none;
}

.odometer {
  font-size: clamp(2rem, 7vmin, 3.5rem);
  font-style: italic;
  font-weight: 800;
  font-variant-numeric: tabular-nums;
  line-height: 1.1;
  text-shadow: 0 2px 12px #0b1030;
}

/* A cue wraps before it reaches the buttons in the corner, even a touch screen's larger ones. */
.cue {
  max-width: calc(100% - 6rem);
  padding: 0.4rem 1.1rem;
  border-radius: 1.5rem;
  background: #0b1030cc;
  font-size: 1.1rem;
  font-weight: 600;
  text-align: center;
  text-wrap: balance;
}

.cue:empty { opacity: 0 }
.cue.urgent { background: #ffe45c; color: #0b1030; font-size: 1.5rem }

/* The gauges keep to the left, where they hide none of the slope ahead. */
.gauges { align-self: flex-start; display: grid; grid-template-columns: 1fr 1fr; gap: 1.25rem; width: min(34rem, 100%); margin-top: auto; padding: 0.75rem 1rem 1.1rem }
.gauge { display: flex; flex-wrap: wrap; justify-content: space-between; gap: 0.5rem 0; font-size: 0.875rem }

.track { position: relative; width: 100%; height: 8px; border-radius: 4px; background: linear-gradient(to right, #9aa8d0 20%, #63d8ff 20%) }
.track div { position: absolute; top: 0; right: 0; bottom: 0; border-radius: 0 4px 4px 0 }
.edge { background: #ffe45c }
.past { background: #ff4d6d }
.track .needle { top: -5px; bottom: -5px; width: 6px; margin-left: -3px; border-radius: 3px; background: white; box-shadow: 0 0 0 2px #0b1030 }

/* The bands match the ribbons, so they keep their colors. An outline shows them on a light panel. */
@media (forced-colors: active) {
  .track { forced-color-adjust: none; box-shadow: 0 0 0 1px #0b1030 }
}

/* In a sideways window each part takes a corner. The ribbons reach 58.2% of the way across at most.
   The coach's ring slides from the middle to the bottom right, and to 31.6% across for the landing. */
@media (orientation: landscape) and (min-width: 568px) {
  .hud > * { position: absolute }

  /* The snow passes behind this corner. */
  .odometer {
    top: 1.15rem;
    left: 1.5vmin;
    padding: 0.05em 0.35em;
    border-radius: 0.4em;
    background: #0b1030cc;
    font-size: clamp(1.375rem, 7vmin, 3.5rem);
  }

  .cue {
    top: 1.15rem;
    left: 58.5%;
    max-width: calc(41.5% - 3.75rem);
    padding: 0.25em min(1em, 2.5vmin);
    font-size: clamp(0.875rem, 3.6vmin, 1.1rem);
    line-height: 1.2;
  }

  .cue.urgent { font-size: clamp(0.9rem, 4.5vmin, 1.5rem) }

  .gauges {
    bottom: 1.5vmin;
    left: 1.5vmin;
    grid-template-columns: 1fr;
    gap: 0.6em;
    width: min(30% - 2.5rem, 42vh);
    padding: 0.5em 0.7em 0.9em;
    border-radius: 1em;
    font-size: clamp(0.6875rem, 2.8vmin, 0.875rem);
  }

  .gauge { gap: 0.45em 0; font-size: inherit; line-height: 1.1 }
}
