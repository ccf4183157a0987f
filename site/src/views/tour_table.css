.tour-table {
  display: grid;
  grid-template-columns: minmax(0, 1fr);
  gap: 1rem;
  width: min(42rem, 100%);
  margin: auto;
  padding: clamp(0.7rem, 2vw, 1.5rem);
}

hgroup { text-align: center }
h1 { font-size: clamp(1.6rem, 4vw, 2.2rem); font-style: italic; font-weight: 500; outline: none }
.tally { font-weight: 600; text-align: center }

.hills { display: flex; flex-wrap: wrap; align-items: center; justify-content: center; gap: 0.4rem }
.hills button { background: #272e5c }
.hills button:hover { background: #363f78 }

@media (max-width: 600px) {
  .hills small { width: 100%; text-align: center }
}
