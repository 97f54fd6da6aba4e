.book {
  display: grid;
  grid-template-columns: repeat(auto-fill, minmax(min(100%, 21rem), 1fr));
  gap: 1.25rem 1rem;
  margin: 0;
  padding: 0;
  list-style: none;
  outline: none;
}

.book:empty { display: none }
.idea { border: 1px dashed var(--input); background: transparent }
.idea:hover { background: var(--sheet) }

p, h3 { margin: 0 }

.coupon {
  --ink: var(--hue, var(--muted-foreground));
  position: relative;
  display: grid;
  grid-template-columns: 5.25rem minmax(0, 1fr);
  margin: 0;
  border: 2px dashed color-mix(in srgb, var(--ink) 55%, transparent);
  border-radius: 0.6rem;
  background: var(--sheet) padding-box;
  overflow-wrap: anywhere;
}

.coupon.clipped {
  border: 2px solid var(--ink);
  box-shadow: 0 8px 16px -8px #0006;
}

.stub {
  display: grid;
  place-content: center;
  border-right: 2px dotted color-mix(in srgb, var(--ink) 40%, var(--sheet));
  border-radius: 0.4rem 0 0 0.4rem;
  background: color-mix(in srgb, var(--ink) 10%, transparent);
  color: var(--ink);
  font: 700 0.75rem/1.2 var(--font-till);
  text-align: center;
  text-transform: uppercase;
}

.stub strong { font: 700 1.55rem/1.1 var(--font-heading) }
.clipped .stub { border-color: var(--sheet); background: var(--ink); color: var(--sheet) }

.face { display: flex; flex-direction: column; padding: 0.75rem 0.6rem 0.4rem 0.9rem }
h3 { padding-right: 1.5rem; font-size: 1.1rem; line-height: 1.2 }
.terms, .note { color: var(--muted-foreground); font-size: 0.8rem; line-height: 1.35 }
.terms { margin-block: 0.15rem 0.5rem }
.alternatives { margin-top: 0.4rem }
.alternatives strong { color: var(--ink) }

footer {
  display: flex;
  flex-wrap: wrap;
  align-items: center;
  justify-content: space-between;
  margin-top: auto;
  padding-top: 0.25rem;
}

.clip { flex: 1; margin: 0; padding-block: 0.4rem; font-weight: 600; white-space: nowrap; cursor: pointer }
.price { padding-inline: 0.25rem; color: var(--ink); font-size: 0.8rem; font-weight: 700; white-space: nowrap }
.price.unknown { color: var(--muted-foreground); font-weight: 400 }

.fastener {
  position: absolute;
  top: -0.65rem;
  right: 0.8rem;
  display: flex;
  color: var(--ink);
  font-size: 1.1rem;
}

.fastener :global(svg) { width: 1em; height: 1em }
.clipped .fastener { top: -0.9rem; right: 0.3rem; color: var(--muted-foreground); font-size: 2rem; rotate: -35deg }

@media (prefers-reduced-motion: no-preference) {
  .coupon, .stub { transition: background-color 0.2s, color 0.2s, box-shadow 0.2s }
  .clipped .fastener { animation: slide-on 0.3s ease-out }
}

@keyframes slide-on { from { translate: 0 -1rem; opacity: 0 } }
