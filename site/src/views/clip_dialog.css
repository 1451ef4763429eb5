.clip-dialog { width: min(26rem, 100vw - 1.5rem) }
h2 { margin: 0 }
.hint { overflow-wrap: anywhere }
form { margin-top: 0.9rem }
footer { display: flex; gap: 0.5rem; justify-content: flex-end }
