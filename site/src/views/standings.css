.standings :global(:is(td, th)) { padding: 0.2rem clamp(0.2rem, 1vw, 0.5rem); line-height: 1.2 }
.standings :global(:is(tr, th)) { --row-background: var(--background); background: var(--row-background) }
.standings :global(tr:has(.you)) { --row-background: #252a52 }

/* A fall's points can go on a line of their own, so that three rounds fit on a phone. */
small { white-space: normal }

/* A hill's name wraps, so that four fit on a phone. */
.tour :global(:is(th, th *)) { white-space: normal }

@media (max-width: 480px) {
  .standings :global(:is(td, th)) { font-size: 0.75rem }
  .tour :global(:is(td, th)) { padding-inline: 0.125rem }
  .tour :global(th) { font-size: 0.625rem }
}
