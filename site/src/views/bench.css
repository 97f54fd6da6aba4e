.bench, .panel { display: flex; flex-direction: column; gap: 1.1rem }
.bench { align-self: stretch }
.panel { margin: 0; padding: 0 }
