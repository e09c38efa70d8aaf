.toolbar {
  display: flex;
  flex-wrap: wrap;
  align-items: center;
  justify-content: space-between;
  gap: 0.3rem 0.75rem;
  min-height: 4.25rem;
  padding: 0.5rem 0.75rem;
  outline: none;
}

.toolbar > p { flex: 1; margin: 0; text-align: center; color: var(--muted-foreground) }

/* A cramped workshop_screen.css sets the limit. */
.subject {
  display: flex;
  flex: 1 1 14rem;
  align-items: center;
  align-items: safe center;
  gap: 0.7rem;
  max-height: var(--tallest-subject, none);
  overflow-y: var(--subject-overflow, visible);
}

h2 { margin: 0; font-size: 1.1rem; line-height: 1.2 }
.name { display: flex; flex-wrap: wrap; align-items: baseline; gap: 0 0.5rem }
small { color: var(--muted-foreground) }
.tools > :first-child { margin-inline-end: 0.4rem }
.done { margin-inline-start: 0.4rem }
.tools { display: flex; flex-wrap: wrap; align-items: center }

@media (max-width: 36rem) {
  .toolbar { min-height: 6.6rem; padding-inline: 0.5rem }
  .tools { flex: 1 1 100%; flex-wrap: nowrap }
  .tools > :first-child { margin: 0; padding-inline: 0.5rem }
  .tools :global(.icon) { flex: 1; width: auto; min-width: 0; padding-inline: 0 }
}
