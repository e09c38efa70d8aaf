.bar {
  display: flex;
  flex-wrap: wrap;
  align-items: center;
  gap: 0.5rem 1.25rem;
  min-height: 4.25rem;
  padding: 0.5rem 1rem;
  outline: none;
}

.words { flex: 1 1 17rem }
h2 { margin: 0; font-size: 1.3rem; line-height: 1.25 }
.words p { margin: 0; color: var(--muted-foreground) }
.row { --gap: 0.4rem }

.checklist { display: flex; gap: 0.3rem; margin: 0; padding: 0; list-style: none }
.checklist li { margin: 0 }
.checklist [aria-current] { box-shadow: inset 0 0 0 1.5px var(--primary) }
