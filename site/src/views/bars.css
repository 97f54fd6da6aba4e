.bar {
  position: relative;
  display: block;
  height: var(--bar-height, 0.4rem);
  color: var(--hue, var(--primary-text));
  print-color-adjust: exact;
}

.bar > span { position: absolute; inset-block: 0 }
.certain { background: currentColor }

.possible {
  background: repeating-linear-gradient(120deg, currentColor 0 1px, transparent 1.5px 4px)
    color-mix(in srgb, currentColor 18%, transparent);
}

.bar > .tick { inset-block: -2px; min-width: 2px; translate: -1px; background: currentColor }

@media (prefers-reduced-motion: no-preference) {
  .bar > span { transition: left 0.35s ease, width 0.35s ease }
}
