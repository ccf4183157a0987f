.flights { grid-area: flights; display: grid; grid-template-columns: minmax(0, 1fr); align-content: start; gap: 0.5rem }
.choices { display: flex; flex-wrap: wrap; align-items: center; justify-content: space-between; gap: 0.5rem }

.legend { display: flex; flex-wrap: wrap }
.legend button { gap: 0.35rem; padding-inline: 0.5rem }
.dot { width: 0.6rem; height: 0.6rem; border-radius: 50% }

canvas { display: block; width: 100%; height: clamp(26rem, min(100dvh - 17rem, 100vw), 40rem) }
.key { font-size: 0.8rem }
.gain { color: #5df29a }
.loss { color: #ff5c7a }

@media not (forced-colors: active) {
  .legend [aria-pressed="true"] { background: #ffffff26; color: white }
}

/* Forced colors don't reach what's drawn on a canvas, so the chart keeps the night behind it, and
   the dots keep the colors of its lines. */
@media (forced-colors: active) {
  canvas, .dot { forced-color-adjust: none }
  canvas { background: var(--night); box-shadow: 0 0 0 0.25rem var(--night) }
  .dot { box-shadow: 0 0 0 1px var(--night) }
}

.account { grid-area: account }
.account h2 { font-size: 1rem }
.account ul { margin: 0.4rem 0 0; padding: 0; font-size: 0.875rem }
.account li, .points div { display: flex; align-items: baseline; gap: 0.5rem; margin: 0 }
.account li:last-child, .points div:last-child { margin-top: 0.2rem; padding-top: 0.2rem; border-top: 1px solid #ffffff40 }
.account b, .points dd { margin: 0 0 0 auto; font-variant-numeric: tabular-nums }

.points { display: block; margin: 1rem 0 0; font-size: 0.875rem }
.points dt { color: inherit; font: inherit }
