.results {
  display: grid;
  grid-template: "header header" auto "standings flights" auto "account flights" 1fr / 26rem minmax(0, 1fr);
  gap: 1rem 2rem;
  width: min(84rem, 100%);
  /* There's room for a long account, so that choosing one doesn't move the panel. */
  min-height: min(54rem, 100dvh - 2rem);
  margin: auto;
  padding: clamp(0.7rem, 2vw, 1.5rem);
}

@media (max-width: 980px) {
  .results { grid-template: "header" "standings" "flights" "account" / minmax(0, 1fr) }
}

header { grid-area: header; display: flex; flex-wrap: wrap; align-items: center; justify-content: space-between; gap: 0.75rem }
h1 { font-size: clamp(1.6rem, 4vw, 2.2rem); font-style: italic; font-weight: 500; outline: none }
