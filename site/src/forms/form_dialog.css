.form-dialog { width: 33rem }
h2 { font-size: 1.4rem }
.delete { margin-inline-end: auto }
.fields { display: grid; grid-template-columns: minmax(0, 1fr); gap: 0.8rem }

/* Only the fields scroll, so the buttons and any refusal stay in view. */
@media screen {
  .form-dialog[open], form { display: flex; flex-direction: column }
  form { min-height: 0 }
  form > * { flex: none }
  form > .fields { flex: 0 1 auto; min-height: 4rem; overflow-y: auto }

  /* This leaves room for a focus ring. */
  .fields { margin: -0.25rem -0.5rem; padding: 0.25rem 0.5rem; scroll-padding-block: 0.25rem }
}
