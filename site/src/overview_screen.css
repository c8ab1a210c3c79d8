.overview { --column-width: 22rem }
.stop { display: grid; grid-template-columns: 7.5rem 1fr auto; align-items: start }
.stop a, .rollout a { font-weight: 600 }
.reason { display: flex; flex-wrap: wrap; align-items: center; gap: 0 0.5rem; margin: 0.3rem 0 0; color: var(--muted-foreground) }
.rollout { display: grid; gap: 0.4rem }
.steps { display: grid; gap: 0.5rem; max-width: 65ch }

@media (width < 40rem) {
  .stop { grid-template-columns: 1fr auto }
  .stop > :nth-child(2) { grid-area: 2 / 1 / 3 / 3 }
}
