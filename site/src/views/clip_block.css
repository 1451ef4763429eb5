/* Paper may leave out the background, so the border has to be enough. */
.clip-block {
  display: flex;
  flex-wrap: wrap;
  gap: 0.1em 0.8em;
  padding: 0.4em 0.7em;
  border: 2px solid;
  border-left-width: 0.5em;
  border-radius: 0.3em;
  background: color-mix(in srgb, currentColor 9%, transparent);
  color: var(--clip);
  font: 0.75em / 1.4 var(--font-sans);
  overflow-wrap: anywhere;
  white-space: normal;
}

.untimed { color: var(--over) }
.clip-block > b { display: flex; gap: 0.4em; align-items: center; letter-spacing: 0.04em }
.name { font-weight: 600 }
.left { margin-left: auto; color: var(--foreground); font-variant-numeric: tabular-nums }
.out { flex-basis: 100% }
