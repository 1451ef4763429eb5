.cut-tag {
  min-height: 1.5rem;
  max-width: 5rem;
  padding: 0 0.45rem;
  border-radius: 1rem;
  color: var(--muted-foreground);
  font: 600 0.75rem / 1.2 var(--font-sans);
  white-space: normal;
}

.cut-tag::after { display: none }
.cut-tag.marked { background: color-mix(in srgb, var(--cut) 12%, transparent); color: var(--cut) }

small { display: block; padding: 0.5rem 0.6rem 0.2rem; color: var(--muted-foreground) }
.needed { max-width: min(22rem, 70vw); overflow: hidden; text-overflow: ellipsis; white-space: nowrap }
