.toolbar { gap: 0.1rem }
.start-over { margin-left: 0.4rem; border: 1px solid var(--input); background: var(--sheet) }
.start-over:hover { background: var(--accent) }
