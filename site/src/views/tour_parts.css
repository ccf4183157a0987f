.itinerary { display: grid; gap: 0.4rem; font-size: 0.8rem }
.itinerary p { display: flex; flex-wrap: wrap; justify-content: space-between; gap: 0 0.75rem }

ol { display: grid; grid-template-columns: repeat(4, 1fr); gap: 0.3rem; margin: 0; padding: 0; list-style: none }
li { margin: 0; padding-top: 0.25rem; border-top: 4px solid #ffffff30; color: var(--muted-foreground); font-size: 0.75rem; line-height: 1.2 }
li.finished { border-color: #aab4d8 }
li[aria-current="step"] { border-color: #ffa53d; color: white; font-weight: 600 }

.target { display: flex; align-items: baseline; justify-content: space-between; gap: 0.5rem; margin: 0; color: #d9bcff }
.target dt { color: inherit; font-size: 0.875rem }
.target dd { margin: 0; font-weight: 600; white-space: nowrap }

.exits { display: flex; flex-wrap: wrap; justify-content: center; gap: 0 0.25rem }
