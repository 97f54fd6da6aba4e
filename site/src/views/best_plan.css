.field-row { max-width: 23rem }
form:valid .limits { display: none }
.answer { display: grid; grid-template-columns: minmax(0, 1fr); gap: 0.9rem; margin-top: 0.9rem; overflow-wrap: anywhere }
p, ul, dl, dd { margin: 0; padding: 0 }

li {
  display: flex;
  align-items: baseline;
  justify-content: space-between;
  gap: 1rem;
  margin: 0 0 0.3rem;
  padding: 0.35rem 0.7rem;
  border-left: 0.35rem solid var(--hue);
  border-radius: 0.3rem;
  background: color-mix(in srgb, var(--hue) 8%, transparent);
}

.name { font-weight: 600 }
.tag { flex: none; color: var(--hue); font-size: 0.8rem; font-weight: 700 }

dl { display: flex; flex-wrap: wrap; gap: 0.6rem min(2.5rem, 6vw) }
dt, dd:not(.figure) { color: var(--muted-foreground); font-size: 0.8rem }
.figure { font: 700 1.35rem/1.3 var(--font-heading) }

.gaps { display: grid; gap: 0.2rem; font-size: 0.85rem }
mark { padding-inline: 0.3em; background: #ffe680; color: #4a3a00; font-weight: 700 }
