.bench { border-radius: 6px; break-inside: avoid }
.bench text.number { fill: #2b1408; font-size: min(18px, var(--room) / 2.5); font-weight: 600 }

/* On a phone the drawing shrinks, so its words grow, and the zoom buttons get a strip of their own. */
@media screen and (width < 38rem) {
  .bench text.number { font-size: min(36px, var(--room) / 2.5) }
  svg[role="img"] { padding-bottom: 2.25rem }
}
