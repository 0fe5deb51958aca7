.order {
  display: grid;
  gap: 0.9rem;
  padding: 1rem 1.1rem;
  background: var(--panel);
  border: 1px solid var(--rule);
  border-radius: 10px;
}

@media screen and (width >= 52rem) {
  .order { position: sticky; top: 0.75rem; max-height: calc(100dvh - 1.5rem); overflow-y: auto }
}

fieldset { display: grid; gap: 0.55rem; min-width: 0; margin: 0; padding: 0; border: 0 }

legend {
  display: flex;
  align-items: center;
  justify-content: space-between;
  width: 100%;
  margin-bottom: 0.45rem;
  padding: 0 0 0.25rem;
  border-bottom: 1px solid var(--rule);
  font: 600 1.1rem var(--font-heading);
}

.fields { display: grid; grid-template-columns: repeat(2, minmax(0, 1fr)); gap: 0.5rem 0.7rem; align-items: start }

label { gap: 0.15rem; font-size: 0.87rem }
input, output { font-variant-numeric: tabular-nums }
.input input { width: 100%; min-width: 0 }
input[type="range"] { width: 100%; margin-top: 1.85rem }
.unit { color: var(--muted-foreground); font-weight: 400 }
.hint { margin: 0; color: var(--muted-foreground); font-size: 0.8rem; line-height: 1.35 }

.unknown { display: flex; gap: 0.5rem; align-items: center; font-size: 0.87rem; font-weight: 500 }
.segmented { flex: 1; display: flex; flex-wrap: nowrap }
.segmented button { flex: auto; padding-inline: 0.3rem; font-size: 0.85rem }
.segmented [aria-pressed="true"] { background: var(--primary); color: var(--primary-foreground) }

.answer { display: grid; grid-template-columns: 1fr }

.answer-box {
  display: flex;
  align-items: center;
  justify-content: space-between;
  min-height: 36px;
  padding: 0 0.75rem;
  border-radius: var(--radius);
  background: color-mix(in srgb, var(--primary) 14%, transparent);
}

output { color: var(--primary-text); font-size: 1.1rem; font-weight: 700 }
