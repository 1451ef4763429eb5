h3 {
  margin: 1.8em 0 0.4em;
  color: var(--muted-foreground);
  font: 700 0.45em var(--font-sans);
  letter-spacing: 0.14em;
  text-transform: uppercase;
  break-after: avoid;
}

p {
  margin: 0 0 0.55em -0.6em;
  padding-left: 0.5em;
  border-left: 0.1em solid transparent;
  font-family: var(--font-script);
  line-height: 1.45;
  overflow-wrap: anywhere;
  break-inside: avoid;

  /* This keeps the next lines in view as the prompter moves on. */
  scroll-margin: 2em 0 30vh;
}

#current-line { border-color: var(--on-air) }
.unchecked { text-decoration: underline dotted var(--doubt); text-underline-offset: 0.2em }
