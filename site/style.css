@import "stet/look";

@palette { color: #0d6e78; gray: warm }

/* Each colour means the same thing in the copy, the script and the timeline. */
:root {
  --spelled: light-dark(#08646e, #6fd3dd);
  --name: light-dark(#6b3fb5, #c5a9f7);
  --name-wash: light-dark(#efe8fb, #372b50);
  --doubt: light-dark(#844a00, #f6c567);
  --doubt-wash: light-dark(#fdeec8, #463512);
  --cut: light-dark(#a8436c, #f09cbd);
  --clip: light-dark(#2b52ad, #9dbaff);
  --over: light-dark(#bd281c, #ff8b7e);
  --found: light-dark(#bfeaee, #17505a);
  --paper: light-dark(#fffdf8, #201e1b);
  --desk: light-dark(#f5f2ec, #171614);
  --studio: #172124;
  --on-air: #d92f22;
  --font-script: Charter, "Iowan Old Style", Georgia, "Liberation Serif", serif;
  --font-copy: ui-monospace, Menlo, Consolas, "Liberation Mono", monospace;
}

.app {
  display: flex;
  flex-direction: column;
  height: 100dvh;
  min-height: 32rem;
  background: var(--desk);
}

.masthead {
  display: flex;
  gap: 0.5rem;
  align-items: center;
  padding: 0.6rem 1.25rem;
  background: var(--studio);
  color: #f4f1ea;
}

.masthead h1 {
  display: flex;
  gap: 0.5rem;
  align-items: center;
  margin: 0 auto 0 0;
  font: 700 1.25rem var(--font-script);
  white-space: nowrap;
}

.masthead h1 svg { color: #6fd3dd }

.pane {
  display: flex;
  flex-direction: column;
  height: 100%;
}

.pane > header {
  display: flex;
  gap: 0.75rem;
  align-items: center;
  min-height: 2.75rem;
  padding: 0 0.75rem 0 1.25rem;
  border-bottom: 1px solid var(--border);
}

.pane h2 { margin: 0; font-size: 0.9375rem; white-space: nowrap }

.pane > header > p {
  flex: 1;
  margin: 0;
  overflow: hidden;
  color: var(--muted-foreground);
  font-size: 0.8125rem;
  text-overflow: ellipsis;
  white-space: nowrap;
}

.scroller { flex: 1; min-height: 0; overflow-y: auto }

.guide {
  padding: 0.1em 0.45em;
  border-radius: 0.35em;
  background: var(--name-wash);
  color: var(--name);
  font: 600 0.72em var(--font-sans);
  vertical-align: 0.1em;
  box-decoration-break: clone;
}

.unbroken { white-space: nowrap }

.side section { padding: 0.75rem 1.1rem 1rem; border-bottom: 1px solid var(--border) }
.side section:last-child { border-bottom: 0 }
.side h2 { display: flex; gap: 0.5rem; align-items: center; min-height: 1.25rem }
.hint { margin: 0.3rem 0 0; color: var(--muted-foreground); font-size: 0.8125rem }

.masthead > button.ghost { color: inherit }
.masthead > button.ghost:hover { background: #ffffff1f }

.pane > header .tools { display: flex; gap: 0.1rem; margin-left: auto }

.on-air { border-color: transparent; background: var(--on-air); color: white }
.on-air:hover { background: color-mix(in srgb, var(--on-air) 85%, black) }

.printout { display: none; font-size: 17pt }
.printout > p { border-bottom: 1px solid; font-size: 10pt }

@media print {
  .app { display: contents }
  .app > :not(.printout) { display: none }
  .printout { display: block; padding-left: 0.6em }
}
