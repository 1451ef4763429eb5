.prompter {
  display: flex;
  flex-direction: column;
  gap: 0;
  width: 100vw;
  max-width: none;
  height: 100dvh;
  max-height: none;
  margin: 0;
  padding: 0;
  border: 0;
  border-radius: 0;
  background: #0e1416;
  color: #f4f1ea;
}

.prompter > * { margin: 0 }
header { display: flex; gap: 0.75rem; align-items: center; padding: 0.75rem 1.25rem }
header .primary { min-width: 5.5rem }

.lamp {
  padding: 0.3rem 0.7rem;
  border: 1px solid #ffffff30;
  border-radius: 4px;
  color: #8d9799;
  font-size: 0.75rem;
  font-weight: 700;
  letter-spacing: 0.14em;
  text-transform: uppercase;
}

.lamp.lit { border-color: transparent; background: var(--on-air); box-shadow: 0 0 1.5rem var(--on-air); color: white }

.clock { flex: 1; color: var(--muted-foreground); text-align: center; white-space: nowrap }
.clock b { color: #f4f1ea; font-size: 2rem; font-variant-numeric: tabular-nums }
.clock.over b { color: var(--over) }

.progress { flex: none; height: 3px; background: #ffffff20 }
.progress div { height: 100%; background: var(--on-air) }

.notice {
  display: flex;
  flex: none;
  flex-wrap: wrap;
  gap: 0.3rem 0.75rem;
  align-items: center;
  justify-content: center;
  min-height: 3rem;
  padding: 0.4rem 1rem;
  background: var(--studio);
  text-align: center;
}

.notice p { margin: 0 }

.text {
  flex: 1;
  padding: 0 max(1.75rem, 50vw - 27rem) 35vh;
  overflow-y: auto;
  outline-offset: -2px;
  font-size: clamp(1.5rem, 3vw, 2.375rem);
}

@media (prefers-reduced-motion: no-preference) { .text { scroll-behavior: smooth } }
@media (max-width: 480px) { .lamp { display: none } .clock { text-align: start } }
