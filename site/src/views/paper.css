.paper {
  --paper: #fffefa;
  position: relative;
  width: 100%;
  max-width: 30rem;
  margin: 8px auto;
  padding: 1.5rem min(1.5rem, 4vw) 1.25rem;
  background: var(--paper);
  color: #26241f;
  font: 0.8125rem/1.45 var(--font-till);
  box-shadow: 0 1px 2px #0002, 0 14px 30px -12px #0005;
  outline: none;
  overflow-wrap: anywhere;
}

/* These are the torn edges. */
.paper::before, .paper::after { content: ""; position: absolute; inset-inline: 0; height: 7px }

.paper::before {
  bottom: 100%;
  background: conic-gradient(from 135deg at top, var(--paper) 90deg, #0000 0) 50% / 14px 100%;
}

.paper::after {
  top: 100%;
  background: conic-gradient(from -45deg at bottom, var(--paper) 90deg, #0000 0) 50% / 14px 100%;
}

header, footer { text-align: center }
header { padding-bottom: 1rem }
section, footer { padding-block: 0.8rem; border-top: 1px dashed #8a857a }
h2, h3 { font: inherit; font-weight: 700; letter-spacing: 0.08em; text-transform: uppercase }
h2 { margin-bottom: 0.3rem; font-size: 1.15rem }
h3 { margin-bottom: 0.25rem; color: var(--hue, inherit) }
h3 .figure { letter-spacing: 0 }
p, ul { margin: 0; padding: 0; list-style: none }
small, header p, footer p { display: block; color: #6a655b; font-size: 0.72rem }
mark { padding-inline: 0.3em; background: #ffe680; color: #4a3a00 }

.pair { display: flex; justify-content: space-between; align-items: baseline; gap: 1rem }
.figure, .ends { flex: none; max-width: 60%; text-align: end }
.item, .discount { display: block; padding-block: 0.35rem }
.item { width: calc(100% + 1rem); margin-inline: -0.5rem; padding-inline: 0.5rem; border-radius: 4px }
.item:hover, .add:hover { background: color-mix(in srgb, var(--hue) 9%, transparent) }
.pencil { display: inline; width: 0.8em; height: 0.8em; margin-left: 0.5em; opacity: 0.35; vertical-align: baseline }
.item:is(:hover, :focus-visible) .pencil { opacity: 1 }

.add {
  display: flex;
  align-items: center;
  gap: 0.3rem;
  margin-left: -0.5rem;
  padding: 0.35rem 0.5rem;
  border-radius: 4px;
  color: var(--hue);
}

.gauge { margin-block: 0.25rem 0.15rem }
.after { align-items: center; color: #1f6b4a; font-weight: 700 }
.after > span { display: flex; align-items: center; gap: 0.3rem }
.total > p { font-size: 0.95rem; font-weight: 700; text-transform: uppercase }
.new-total > p { font-size: 1.25rem }
.discounts h3, .discounts .figure { color: #1f6b4a; font-weight: 700 }

.barcode {
  width: 75%;
  height: 2.5rem;
  margin: 1rem auto 0.5rem;
  background:
    repeating-linear-gradient(90deg, currentColor 0 2px, #0000 0 5px, currentColor 0 6px, #0000 0 11px),
    repeating-linear-gradient(90deg, #0000 0 14px, currentColor 0 17px);
}

@media print {
  .paper { box-shadow: none }
  .add, .pencil { display: none }
  li, .total { break-inside: avoid }
}
