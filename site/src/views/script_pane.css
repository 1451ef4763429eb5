.pane { background: var(--paper) }

.paper {
  max-width: 48rem;
  margin: 0 auto;
  padding: 0.25rem 1rem 3rem 0.5rem;
  container-type: inline-size;
}

h3,
hr { margin: 1.1rem 0 0.2rem 3.25rem }
hr:first-child { visibility: hidden; margin-top: 0.5rem }

h3 {
  color: var(--muted-foreground);
  font: 700 0.7rem / 1.5 var(--font-sans);
  letter-spacing: 0.12em;
  text-transform: uppercase;
  overflow-wrap: anywhere;
}

.line {
  display: grid;
  grid-template-columns: 2.75rem minmax(0, 1fr) auto;
  gap: 0.5rem;
  align-items: baseline;
  padding: 0.2rem 0;
  scroll-margin: 3rem;
  border-radius: var(--radius);
}

.line p {
  margin: 0;
  font: 1.1875rem / 1.55 var(--font-script);
  overflow-wrap: anywhere;
  cursor: pointer;
}

.line.found { background: color-mix(in srgb, var(--found) 45%, transparent) }

.time {
  color: var(--muted-foreground);
  font: 0.75rem var(--font-copy);
  text-align: end;
}

.cut .time { color: var(--cut) }
.cut p,
.cut .phrase { color: var(--muted-foreground) }
.cut p { font-size: 1rem; text-decoration: line-through color-mix(in srgb, var(--cut) 70%, transparent) }
.cut .clip { opacity: 0.65; text-decoration: inherit }

.clip { display: block; width: 100%; font: inherit; text-align: start }

.waiting { background: color-mix(in srgb, var(--doubt-wash) 60%, transparent) }
.held { grid-column: 2 / -1; margin-top: -0.5rem; color: var(--doubt); font-size: 0.75rem }

.phrase {
  border-radius: 3px;
  box-decoration-break: clone;
}

.phrase:hover { background: color-mix(in srgb, currentColor 10%, transparent) }
.tone-spelled { color: var(--spelled) }
.tone-unreadable { color: var(--over); text-decoration: underline wavy }

.tone-doubt {
  color: var(--doubt);
  background: var(--doubt-wash);
  text-decoration: underline dotted 2px;
  text-underline-offset: 0.25em;
}

.phrase.found { background: var(--found); box-shadow: 0 0 0 2px var(--found) }
.empty { margin: 3rem 1rem }
