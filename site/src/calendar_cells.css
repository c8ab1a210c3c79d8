th.day { position: sticky; top: 0; width: 60px; padding: 0.3rem 0; text-align: center }
th.day small { display: block; font-weight: 400 }
th.day b { color: var(--foreground) }
th.weekend { background: var(--secondary) }
th.today { background: var(--primary); color: var(--primary-foreground); border-radius: var(--radius) var(--radius) 0 0 }
th.today b, th.today .due { color: inherit }
.due { margin-inline-start: 0.2rem; color: var(--destructive); vertical-align: middle }
.due :global(svg) { display: inline; width: 0.85rem; height: 0.85rem; fill: currentColor }

.tile {
  display: grid; align-content: center; justify-content: stretch; gap: 0.2rem;
  box-sizing: border-box; width: 100%; height: 2.5rem; padding: 0 2px;
  border: 1px solid transparent; border-radius: var(--radius);
  color: var(--muted-foreground); font-size: 0.75rem; text-align: center; text-decoration: none;
}
.tile b { color: var(--foreground) }
.tile:hover { border-color: var(--ring) }
.booked { background: var(--card); border-color: var(--input) }
.past { background: var(--secondary) }
.short, .needed { background: var(--warning-soft); border: 1px dashed var(--warning) }
.needed { color: var(--warning); font-weight: 600 }
.vacant { font-size: 1rem; color: transparent }
.vacant:hover { color: var(--primary-text) }
