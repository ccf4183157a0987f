.briefing {
  position: fixed;
  top: 50%;
  left: clamp(1rem, 4vw, 5rem);
  display: grid;
  gap: 0.9rem;
  width: min(27rem, 48vw);
  max-height: calc(100% - 2rem);
  padding: 1.6rem;
  overflow-y: auto;
  translate: 0 -50%;
}

h1 { font-size: 2.6rem; font-style: italic; font-weight: 500; line-height: 1.05 }
h2 { font-size: 1.4rem }

header { display: flex; align-items: center; gap: 0.5rem; margin: 0 }
hgroup { flex: 1 }
hgroup p { font-size: 0.875rem }
label { display: flex; align-items: center; gap: 0.4rem; margin: 0 }
input { width: 4rem; min-width: 0; text-align: center }

/* "Out of reach" fits on one line, and where there's too little room only the wind wraps. */
.facts { gap: 0.6rem }
.facts dd { font-size: 1rem }
.facts div:is(:first-child, :last-child) { flex: none }

.how { display: grid; gap: 0.4rem; margin: 0; padding-left: 1.4rem; font-size: 0.875rem; color: #ccd4f2 }
.how li { margin: 0 }
.how b { color: white }
.how em { font-style: normal; font-weight: 600 }
.edge { color: #ffe45c }
.torn { color: #ff7089 }
.pocket { color: #7effb2 }

@media (max-width: 700px) {
  .briefing { inset: auto 0.5rem 0.5rem; gap: 0.7rem; width: auto; max-height: 66%; padding: 1.1rem; translate: none }
  h1 { font-size: 2rem }

  /* The tour's hills take the title's place, so that Jump stays in view. */
  .touring h1 { position: absolute; clip-path: inset(50%) }
}
