.timing {
  --state: var(--spelled);
  display: grid;
  grid-template-columns: 19.5rem minmax(0, 1fr) 11.5rem 11.5rem;
  gap: 0.5rem 1.5rem;
  align-items: center;
  padding: 0.6rem 1.25rem;
  border-bottom: 1px solid var(--border);
  background: var(--background);
}

.timing.over { --state: var(--over) }

.estimate { display: flex; gap: 0.8rem; align-items: center }
.estimate strong { font: 700 2.5rem / 1 var(--font-sans); font-variant-numeric: tabular-nums; letter-spacing: -0.03em }
.estimate b { display: block; color: var(--state) }
.over .estimate strong { color: var(--over) }
small:not(.danger) { color: var(--muted-foreground) }

.timeline { position: relative; padding-top: 1.15rem }

.track {
  display: flex;
  height: 2rem;
  border-radius: 4px;
  background: var(--desk);
}

.block {
  display: grid;
  flex: none;
  place-items: center;
  box-sizing: border-box;
  overflow: hidden;
  border-radius: 4px;
  box-shadow: inset 0 0 0 1px var(--background);
  background: var(--state);
  color: var(--background);
  font-size: 0.75rem;
  font-weight: 700;
  cursor: pointer;
}

.block:hover { opacity: 0.8 }
.block.clip { background: var(--clip) }
.block.optional { background: var(--cut) }
.block.clip { background-image: repeating-linear-gradient(90deg, #0000 0 3px, #0005 3px 5px) }

.block.cut {
  background: repeating-linear-gradient(135deg, color-mix(in srgb, var(--cut) 25%, transparent) 0 3px, transparent 3px 6px);
  color: var(--cut);
}

.slot-line {
  position: absolute;
  inset: 0 auto -0.3rem 0;
  display: flex;
  justify-content: flex-end;
  box-sizing: border-box;
  padding-right: 0.3rem;
  border-right: 2px solid var(--foreground);
  font: 700 0.75rem / 1 var(--font-copy);
  pointer-events: none;
}

.setting { display: grid; grid-template-rows: auto 1.25rem; gap: 0.15rem; align-items: center }
.setting label { display: flex; gap: 0.45rem; align-items: center; white-space: nowrap }
.setting label input { width: 3.9rem; min-height: 2rem; padding: 0 0.3rem; text-align: center }
.setting > input { width: 100%; min-height: 0; margin: 0 }
.setting > small { font-size: 0.75rem; white-space: nowrap }

@media (max-width: 1000px) {
  .timing { grid-template-columns: 1fr 1fr; gap: 0.35rem 1rem; padding: 0.5rem 1rem }
  .estimate strong { font-size: 2rem }
  .timeline { padding-top: 0.9rem }
  .track { height: 1.25rem }
}

@media (max-width: 640px) {
  .estimate, .timeline { grid-column: 1 / -1 }
}
