.body {
  display: grid;
  gap: 0.6rem;
  width: min(20rem, 100vw - 3rem);
  padding: 0.5rem;
  outline: none;
  font: 0.875rem / 1.4 var(--font-sans);
}

header { display: flex; gap: 0.5rem; align-items: start; justify-content: space-between }
small { display: block; color: var(--muted-foreground); font-size: 0.75rem }
code { padding: 0; background: none; font: 600 1.05rem var(--font-copy); overflow-wrap: anywhere }
p { margin: 0 }
.guide { font-size: 0.9rem; vertical-align: baseline }

.choices { display: grid; gap: 0.3rem }

.choice {
  display: flex;
  gap: 0.5rem;
  align-items: baseline;
  justify-content: space-between;
  padding: 0.3rem 0.6rem;
  border: 1px solid var(--border);
  border-radius: var(--radius);
  background: var(--paper);
  text-align: start;
  white-space: normal;
}

.choice span { font: 1rem / 1.25 var(--font-script); overflow-wrap: anywhere }
.choice small { flex: none }
.choice.guess { border: 1px dashed var(--doubt) }
.choice:hover { border-color: var(--spelled) }

.choice[aria-pressed="true"] {
  border-color: var(--spelled);
  background: color-mix(in srgb, var(--found) 45%, var(--paper));
}

.rounding { display: flex; gap: 0.6rem; align-items: center; font-weight: 400 }
.rounding input { flex: none }
