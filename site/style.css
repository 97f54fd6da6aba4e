@import "stet/look";

@palette { color: #1f6b4a; gray: warm }

:root {
  --font-heading: "Iowan Old Style", Charter, Georgia, "Liberation Serif", serif;
  --font-till: ui-monospace, "SF Mono", Menlo, Consolas, "DejaVu Sans Mono", monospace;
  --desk: light-dark(#ece7da, #171c19);
  --sheet: light-dark(#faf8f1, #222925);
}

h2, h3 { font-family: var(--font-heading) }

@media screen {
  html, body { background: var(--desk) }
}

/* Whatever belongs to a category is drawn in its color. */
[data-category="trips"] { --hue: light-dark(#28629e, #82b6ec) }
[data-category="bills"] { --hue: light-dark(#a84a14, #f0a06c) }
[data-category="meals"] { --hue: light-dark(#48701a, #a5cf70) }
[data-category="purchases"] { --hue: light-dark(#85429b, #d3a0e4) }

/* This keeps whatever has the focus from being scrolled under the headline figures. */
html { scroll-padding-top: 11rem }

.sheet { padding: 1.1rem 1.25rem; border-radius: 0.8rem; background: var(--sheet) }
.sheet > header { margin-bottom: 0.9rem }
.sheet > header h2 { margin: 0; font-size: 1.35rem }
.sheet > header p { margin: 0.25rem 0 0; color: var(--muted-foreground) }

.field-row { display: flex; flex-wrap: wrap; align-items: start; gap: 0.75rem }
.field-row > label { flex: 1 1 8rem; min-width: 0 }
.field-row > button { align-self: end }

/* A form's working, in the receipt's own type. */
.preview { margin: 0; padding: 0.6rem 0.8rem; border: 1px dashed var(--input); font: 0.8rem/1.5 var(--font-till) }
.preview > strong { display: block; font-size: 1rem }
