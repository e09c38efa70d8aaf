.alert { display: flex; align-items: center; justify-content: space-between; gap: 0.5rem }
p { margin: 0 }

/* The end of the panel is out of sight on a phone. */
@media (max-width: 56rem) {
  .alert { order: -1 }
}
