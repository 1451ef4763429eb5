.editor {
  display: grid;
  grid-template-columns: minmax(0, 1fr);
  min-height: 100%;
}

/* These two have to wrap in just the same places. */
.backdrop,
textarea {
  grid-area: 1 / 1;
  box-sizing: border-box;
  margin: 0;
  padding: 1rem 1.25rem 3rem;
  border: 0;
  font: 0.875rem / 1.75 var(--font-copy);
  font-variant-ligatures: none;
  letter-spacing: 0;
  white-space: pre-wrap;
  overflow-wrap: break-word;
}

textarea {
  width: 100%;
  height: 100%;
  max-height: none;
  field-sizing: fixed;
  overflow: hidden;
  resize: none;
  border-radius: 0;
  outline: none;
  box-shadow: none;
  background: none;
  color: transparent;
  caret-color: var(--foreground);
}

textarea::selection { background: color-mix(in srgb, var(--primary) 25%, transparent) }
.pane:has(textarea:focus-visible) > header { box-shadow: inset 0 -2px var(--primary) }

.tone-heading { color: var(--muted-foreground) }
.tone-mark { color: var(--cut) }
.tone-spelled { color: var(--spelled) }
.tone-name { color: var(--name) }
.tone-clip { color: var(--clip); background: color-mix(in srgb, var(--clip) 10%, transparent) }
.tone-doubt { color: var(--doubt); background: var(--doubt-wash) }
.tone-unreadable { color: var(--over); text-decoration: underline wavy }

mark {
  padding: 0.2em 0;
  scroll-margin: 4rem;
  border-radius: 3px;
  background: var(--found);
  box-shadow: 0 0 0 2px var(--found);
  color: inherit;
}

mark .tone-doubt { background: none }
