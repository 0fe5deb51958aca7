p { margin: 0 }
.settings dd { white-space: normal }

.alike { display: grid; grid-template-columns: minmax(0, 1fr); gap: 0.6rem; margin-top: 0.5rem; break-inside: avoid }
.caption { display: flex; flex-wrap: wrap; gap: 0.3rem 0.8rem; align-items: baseline }
h3 { margin: 0; font: 600 1.1rem var(--font-heading) }
.count { flex: 1; color: var(--primary-text); font-weight: 600 }
