.summary {
  z-index: 5;
  padding: 0.8rem 1.25rem;
  border-radius: 0.8rem;
  background: #17382a;
  color: #f4f1e6;
  box-shadow: 0 10px 24px -12px #0008;
}

dl {
  display: grid;
  grid-template-columns: auto auto auto minmax(6rem, 1fr);
  gap: 0 1.1rem;
  margin: 0;
}

.headline { display: grid; grid-column: 1 / -1; grid-template-columns: subgrid; align-items: center }
dt, dd { margin: 0; color: inherit; overflow-wrap: anywhere }
.figure { color: var(--hue); font: 700 1.65rem/1.3 var(--font-heading) }
.ends, .caveat { color: #c3d4c8; font-size: 0.82rem }
.drawing { --bar-height: 1rem }
.now { --hue: #f4f1e6 }
.planned { --hue: #9fe0b4 }
.saved { --hue: #8fd3ee }
.caveat { margin: 0.4rem 0 0 }
mark { padding-inline: 0.3em; background: #ffe680; color: #4a3a00; font-weight: 700 }

@media (min-height: 36rem) {
  .summary { position: sticky; top: 0 }
}

@media (max-width: 40rem) {
  .summary { padding: 0.6rem 0.8rem }
  dl { grid-template-columns: repeat(3, auto); gap: 0.5rem }
  .headline { display: block; grid-column: auto }
  .figure { font-size: 1.3rem }
  dt, .ends, .caveat { font-size: 0.75rem }
  .drawing { display: none }
}
