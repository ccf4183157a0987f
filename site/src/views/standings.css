.standings :global(:is(td, th)) { padding: 0.2rem clamp(0.2rem, 1vw, 0.5rem); line-height: 1.2 }
.standings :global(:is(tr, th)) { --row-background: var(--background); background: var(--row-background) }
.standings :global(tr:has(.you)) { --row-background: #252a52 }

@media (max-width: 480px) {
  .standings :global(:is(td, th)) { font-size: 0.75rem }
}
