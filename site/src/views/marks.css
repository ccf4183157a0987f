.marks {
  position: fixed;
  inset: auto 0 clamp(0.5rem, 7vh, 5rem);
  display: grid;
  gap: 0.9rem;
  width: min(25rem, 100% - 1rem);
  max-height: 93%;
  margin-inline: auto;
  padding: 1.4rem;
  overflow-y: auto;
}

h2 { font-size: 1.8rem }

/* Where there's room, the card stands beside the jumper. */
@media (min-width: 701px) {
  .marks { inset: 50% clamp(1rem, 25vw - 11rem, 20rem) auto auto; translate: 0 -50% }
}
