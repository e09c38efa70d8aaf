.hint { margin: 0 0 0.4rem; font-size: 0.8rem; color: var(--muted-foreground) }

.entry {
  display: flex;
  flex: 1;
  align-items: center;
  gap: 0.6rem;
  width: 100%;
  padding: 0.2rem 0.5rem 0.2rem 0.2rem;
  border-radius: 0.5rem;
  text-align: start;
}

.entry[aria-pressed="true"] { box-shadow: inset 0 0 0 1.5px var(--primary) }
.words { display: grid; flex: 1; line-height: 1.25 }
.remarks:not(.warning) { color: var(--muted-foreground) }

/* A cramped workshop_screen.css sets the limit. */
.entry .remarks {
  display: -webkit-box;
  -webkit-box-orient: vertical;
  -webkit-line-clamp: var(--remark-lines, none);
  overflow: var(--remark-overflow, visible);
}

/* A hidden piece's row is dimmed, but not so far that its words can't be read. */
.entry[aria-disabled="true"] { opacity: 1; color: var(--muted-foreground); cursor: inherit }
.entry[aria-disabled="true"] .swatch { opacity: 0.4 }

/* It's as large as a fingertip, and takes some of that from the row's gap and padding. */
.eye { flex: none; width: 2.75rem; height: 2.75rem; margin-inline: -0.4rem }
