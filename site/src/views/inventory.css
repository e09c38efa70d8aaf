.hint { margin: 0 0 0.4rem; font-size: 0.8rem; color: var(--muted-foreground) }

.entry {
  display: flex;
  flex: 1;
  align-items: center;
  gap: 0.6rem;
  width: 100%;
  padding: 0.2rem 0.5rem 0.2rem 0.2rem;
  border-radius: 0.5rem;
  text-align: start;
}

.entry[aria-pressed="true"] { box-shadow: inset 0 0 0 1.5px var(--primary) }
.words { display: grid; flex: 1; line-height: 1.25 }
.remarks:not(.warning) { color: var(--muted-foreground) }
