main { display: flex; flex: 1; flex-direction: column; min-height: 0 }
main > :global(*):last-child { flex: 1; min-height: 0 }
main :global([role="tablist"]) { flex: none; margin: 0; background: var(--background) }
main :global([role="tab"]) { flex: 1; justify-content: center }
.front { margin: 0; padding: 0 }
