p { margin: 0 }
.saving strong { font-size: 1.05rem }
.note, .ends { font-size: 0.8rem; line-height: 1.35 }
.note:not(.warning), .ends { color: var(--muted-foreground) }
