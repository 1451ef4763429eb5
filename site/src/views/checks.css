section { outline: none }
.check { display: grid; gap: 0.3rem; margin-top: 0.7rem }

.context {
  display: block;
  color: var(--muted-foreground);
  font-size: 0.8125rem;
  text-align: start;
  white-space: normal;
}

code {
  padding: 0.05em 0.3em;
  background: var(--doubt-wash);
  color: var(--doubt);
  font: 600 0.8125rem var(--font-copy);
  overflow-wrap: anywhere;
}

.problem { justify-items: start; gap: 0.1rem }
.problem code { background: color-mix(in srgb, var(--over) 12%, transparent); color: var(--over) }
.problem p { margin: 0; font-size: 0.8125rem }
.answers { display: flex; flex-wrap: wrap; gap: 0.4rem; margin-top: 0.25rem }
