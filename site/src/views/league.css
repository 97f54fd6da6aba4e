.verdict { margin: 0; font: 1.2rem/1.35 var(--font-heading); overflow-wrap: anywhere }

ol { margin: 0; padding: 0; list-style: none; counter-reset: place }
.sets { margin-top: 1.25rem }
h3 { margin: 0; font-size: 1.1rem }

.place, .set {
  display: grid;
  grid-template-columns: 1.5rem minmax(0, 1fr) 18.5rem;
  align-items: center;
  gap: 0.4rem 0.9rem;
  margin: 0;
  padding-block: 0.6rem;
  border-top: 1px solid var(--border);
  counter-increment: place;
  overflow-wrap: anywhere;
}

.place::before, .set::before { content: counter(place); color: var(--muted-foreground); font: 700 1.3rem var(--font-heading) }
.title { display: flex; align-items: center; gap: 0.5rem; margin: 0 0 0.3rem; font-weight: 600 }
.adds { --bar-height: 0.8rem }
.alone { --bar-height: 0.25rem; margin-top: 0.3rem; opacity: 0.5 }

@media (max-width: 72rem) {
  .place, .set { grid-template-columns: 1.5rem minmax(0, 1fr) }
  .place::before, .set::before { grid-row: span 2; align-self: start }
}
