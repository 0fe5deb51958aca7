.job {
  display: grid;
  grid-template-columns: minmax(0, 5fr) minmax(0, 6fr);
  gap: 0.7rem 1.5rem;
  align-items: start;
  padding: 1rem 1.1rem 1.1rem;
  background: var(--panel);
  border: 1px solid var(--rule);
  border-radius: 10px;
  break-inside: avoid;
}

.job.wide { grid-template-columns: minmax(0, 1fr); break-inside: auto }

header { grid-column: 1 / -1; margin: 0; display: flex; flex-wrap: wrap; gap: 0 0.8rem; align-items: baseline }
h2 { margin: 0; font: 600 1.35rem var(--font-heading) }
.method { color: var(--muted-foreground) }
.diagram { border-radius: 6px }
.details { display: grid; grid-template-columns: minmax(0, 1fr); gap: 0.8rem }

@media screen and (width >= 68rem) {
  .diagram { position: sticky; top: 0.75rem }
}

@media screen and (width < 68rem) {
  .job { grid-template-columns: minmax(0, 1fr); padding-inline: 0.8rem }
  .diagram { max-width: 34rem }
}
