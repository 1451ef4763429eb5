header {
  display: flex;
  flex-wrap: wrap;
  gap: 0.25rem 0.75rem;
  align-items: center;
  justify-content: space-between;
}

label { display: flex; gap: 0.4rem; align-items: center; font-size: 0.8125rem; font-weight: 400 }

.order { margin-top: 0.5rem }

.entry {
  display: grid;
  flex: 1;
  grid-template-columns: auto minmax(0, 1fr);
  gap: 0 0.55rem;
  align-items: center;
  min-width: 0;
  font-size: 0.8125rem;
  line-height: 1.35;
}

.entry b {
  display: grid;
  grid-row: span 2;
  place-items: center;
  min-width: 1.4rem;
  height: 1.4rem;
  border-radius: 4px;
  background: var(--cut);
  color: var(--background);
  font-size: 0.75rem;
}

.entry span { overflow: hidden; text-overflow: ellipsis; white-space: nowrap }
.entry small { color: var(--muted-foreground); font-size: 0.75rem }
.cut b { background: color-mix(in srgb, var(--cut) 15%, transparent); color: var(--cut) }
.cut span { color: var(--muted-foreground); text-decoration: line-through }
.put-back small { color: var(--foreground); font-weight: 600 }
.waiting b { background: var(--doubt) }
.waiting small { color: var(--doubt); font-weight: 600 }
