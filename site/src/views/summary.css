.figures { display: flex; flex-wrap: wrap; gap: 0.5rem 2.75rem; margin: 0 }
dt { color: var(--muted-foreground); font-size: 0.85rem }
dd { margin: 0; font: 600 1.75rem/1.15 var(--font-heading); font-variant-numeric: lining-nums }
.solved dd { color: var(--primary-text) }

@media (width < 30rem) {
  .figures { column-gap: 1.4rem }
  dd { font-size: 1.45rem }
}
