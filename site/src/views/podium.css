.ceremony { position: relative; background: radial-gradient(closest-side at 50% 55%, #ffe45c30, transparent) }

.podium { position: relative; display: flex; align-items: end; justify-content: center; gap: 2px; margin: 0; padding: 0; list-style: none }
.podium li { flex: 1 1 auto; display: flex; flex-direction: column-reverse; min-width: 4rem; max-width: 14rem; margin: 0 }

.step { display: grid; place-items: center; height: var(--height); border-top: 4px solid; border-radius: 0.3rem 0.3rem 0 0; background: linear-gradient(#303870, #181e48); font: 600 1.3rem var(--font-heading) }
.place-1 { --height: 4.6rem; color: #ffe45c }
.place-2 { --height: 3.4rem; color: #dbe2f5; order: -1 }
.place-3 { --height: 2.4rem; color: #e0a070 }

.winners { display: flex; flex-wrap: wrap-reverse; align-items: start; justify-content: center; gap: 0.25rem 0.6rem; padding-bottom: 0.2rem }
.winner { display: grid; justify-items: center; font-size: 0.875rem; font-weight: 600 }
.winner :global(svg:not(.figure)) { width: 1.4rem; height: 1.4rem; color: #ffe45c }
.figure { width: 2.5rem; height: 3.5rem }
circle { fill: currentColor }
path { fill: none; stroke: currentColor; stroke-width: 6; stroke-linecap: round; stroke-linejoin: round }

.confetti { position: absolute; inset: 0; overflow: hidden }
.confetti i { position: absolute; top: -1rem; width: 0.35rem; height: 0.6rem; animation: fall 2.4s linear 2 }

@keyframes fall { to { top: 100%; rotate: 540deg } }

@media (prefers-reduced-motion: reduce) {
  .confetti { display: none }
}
