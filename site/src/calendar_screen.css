.calendar { max-height: calc(100dvh - var(--look-bars, 0px) - 12rem); min-height: 16rem }
.calendar :global(td:not(:first-child)) { padding: 2px; border-inline-start: 1px solid var(--border) }
