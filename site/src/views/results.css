.backdrop { position: fixed; inset: 0; display: flex; padding: clamp(0.4rem, 1.5vw, 1rem); overflow-y: auto }

.results { display: grid; grid-template-columns: minmax(0, 1fr); gap: 1rem; width: min(80rem, 100%); margin: auto; padding: clamp(0.7rem, 2vw, 1.5rem) }

header { display: flex; flex-wrap: wrap; align-items: center; justify-content: space-between; gap: 0.75rem }
h1 { font-size: clamp(1.6rem, 4vw, 2.2rem); font-style: italic; font-weight: 500 }
