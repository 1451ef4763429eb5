.station { width: min(38rem, 100vw - 1.5rem); max-width: none }
header { display: flex; align-items: center; justify-content: space-between }
h2 { margin: 0 }

form { display: flex; flex-flow: row wrap; gap: 0.5rem; align-items: end; max-width: none; margin: 0.9rem 0 }
form label { flex: 1 1 6rem; min-width: 0 }
form button { align-self: end }
form small { flex-basis: 100%; color: var(--doubt) }

.tools { display: flex; flex-wrap: wrap; gap: 0.5rem; margin-bottom: 0.5rem }
.tools > :global(*):first-child { flex: 1 1 16rem }
.entries { height: min(24rem, 45dvh) }
.guide { font-size: 0.8125rem; vertical-align: baseline }
