/* The pointer flies the jumper, so it has to reach the canvas through all of this. */
.hud {
  position: fixed;
  inset: 0;
  display: flex;
  flex-direction: column;
  align-items: center;
  gap: 0.5rem;
  padding: 1rem;
  pointer-events: none;
  user-select: none;
}

.odometer {
  font-size: clamp(2rem, 7vmin, 3.5rem);
  font-style: italic;
  font-weight: 800;
  font-variant-numeric: tabular-nums;
  line-height: 1.1;
  text-shadow: 0 2px 12px var(--night);
}

/* A cue wraps before it reaches the buttons in the corner, even a touch screen's larger ones. */
.cue {
  max-width: calc(100% - 6rem);
  padding: 0.4rem 1.1rem;
  border-radius: 1.5rem;
  background: var(--night-veil);
  font-size: 1.1rem;
  font-weight: 600;
  text-align: center;
  text-wrap: balance;
}

.cue:empty { opacity: 0 }
.cue.urgent { background: #ffe45c; color: var(--night); font-size: 1.5rem }

/* The gauges keep to the left, where they hide none of the slope ahead. */
.gauges { align-self: flex-start; display: grid; grid-template-columns: 1fr 1fr; gap: 1.25rem; width: min(34rem, 100%); margin-top: auto; padding: 0.75rem 1rem 1.1rem }
.gauge { display: flex; flex-wrap: wrap; justify-content: space-between; gap: 0.5rem 0; font-size: 0.875rem }

.track { position: relative; width: 100%; height: 8px; border-radius: 4px; background: linear-gradient(to right, #9aa8d0 20%, #63d8ff 20%) }
.track div { position: absolute; top: 0; right: 0; bottom: 0; border-radius: 0 4px 4px 0 }
.edge { background: #ffe45c }
.past { background: #ff4d6d }
.track .needle { top: -5px; bottom: -5px; width: 6px; margin-left: -3px; border-radius: 3px; background: white; box-shadow: 0 0 0 2px var(--night) }

/* The bands match the ribbons, so they keep their colors. An outline shows them on a light panel. */
@media (forced-colors: active) {
  .track { forced-color-adjust: none; box-shadow: 0 0 0 1px var(--night) }
}

/* In a sideways window each part takes a corner, and notices keep to the bottom, so that none hides
   the jumper or the coach's ring. hud.tests measures them against both. */
@media (orientation: landscape) and (min-width: 568px) {
  /* These are shares of the window's width, from its left side unless they say otherwise. */
  :global(:root) {
    /* The boots are 33% across, by `jump_framing` in picture/camera.stet. The ribbons go up to 25.2%
       further, in a square window: `ribbons.reach` (3) times the figure's `magnification` (3.1), over
       the 37 meters that `Camera.following` shows there. */
    --past-ribbons: 58.5%;

    /* The ring's place for the landing. The screen spans the body's pitches from 85° to −10°, by
       `Surface` in rules/wing.stet, and `standing_pitch` in rules/pilot.stet is 55°, or 30/95 across. */
    --landing-ring: 31.6%;

    /* Before that, the ring slides down a diagonal to the bottom right. By the time it's as low as
       the notices, it's within this much of the right side. That's measured, and depends on `coach`
       in aim.stet and on `Surface`. `ring_places` in hud.tests traces the diagonal. */
    --gliding-ring-corner: 24%;

    /* The ring and its words reach this far to each side of their place. */
    --ring-reach: 2.5rem;
  }

  .hud > * { position: absolute }

  /* The snow passes behind this corner. */
  .odometer {
    top: 1.15rem;
    left: 1.5vmin;
    padding: 0.05em 0.35em;
    border-radius: 0.4em;
    background: var(--night-veil);
    font-size: clamp(1.375rem, 7vmin, 3.5rem);
  }

  /* It stops short of the buttons in the corner. */
  .cue {
    top: 1.15rem;
    left: var(--past-ribbons);
    max-width: calc(100% - var(--past-ribbons) - 3.75rem);
    padding: 0.25em min(1em, 2.5vmin);
    font-size: clamp(0.875rem, 3.6vmin, 1.1rem);
    line-height: 1.2;
  }

  .cue.urgent { font-size: clamp(0.9rem, 4.5vmin, 1.5rem) }

  /* They end a little short of the landing ring, and in a wide window, of the ribbons. */
  .gauges {
    bottom: 1.5vmin;
    left: 1.5vmin;
    grid-template-columns: 1fr;
    gap: 0.6em;
    width: min(var(--landing-ring) - 1.6% - var(--ring-reach), 42vh);
    padding: 0.5em 0.7em 0.9em;
    border-radius: 1em;
    font-size: clamp(0.6875rem, 2.8vmin, 0.875rem);
  }

  .gauge { gap: 0.45em 0; font-size: inherit; line-height: 1.1 }

  /* `.flying` is on app.stet's <main>, and `.toasts` is the toast widget's. `#notices` is Stet's own
     id for its messages, such as that a best couldn't be saved (stet doc FORMS.messages). */
  :global(.flying ~ #notices), :global(.flying .toasts) {
    --notices-left: calc(var(--landing-ring) + var(--ring-reach));
    width: auto;
    margin: 0;
    padding: 0;
    translate: none;
  }

  :global(.flying ~ #notices) { inset: auto var(--gliding-ring-corner) 0.3rem var(--notices-left) }

  /* A toast goes above a notice, where the window is tall enough. */
  :global(.flying .toasts) { --toasts-inset: auto var(--gliding-ring-corner) clamp(0.3rem, 50vh - 12rem, 4.5rem) var(--notices-left) }
  :global(.flying ~ #notices p), :global(.flying .toast) { padding: 0.3rem 0.7rem; font-size: 0.75rem }
}
