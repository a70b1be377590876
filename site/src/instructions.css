.instruction { gap: 0.6rem; break-inside: avoid }
.instruction h3 { margin: 0; min-width: 10rem }
.instruction input { width: 1.4rem; height: 1.4rem }
.instruction label { align-items: center; margin-left: auto }
.move { display: flex; gap: 0.5rem; align-items: center }
details { margin: 0; padding: 0; border: 0 }
summary { width: fit-content; padding: 0 0 0.4rem 1.6rem; color: var(--muted-foreground); font-weight: 400 }

@media screen {
  .is-ticked { border-color: light-dark(#15803d, #4ade80); background: light-dark(#f0fdf4, #0f2317) }
}

@media screen and (width < 40rem) {
  .instruction h3 { order: 1; flex-basis: 100% }
}

@media print {
  .instruction { gap: 0.2rem; padding: 0.5rem 0; border-width: 0 0 1px; border-radius: 0; box-shadow: none }
}
