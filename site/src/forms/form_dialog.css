.form-dialog { width: 33rem }
h2 { font-size: 1.4rem }
.delete { margin-inline-end: auto }
