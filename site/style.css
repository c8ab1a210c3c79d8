@import "stet/look";

/* A workshop's steel blue, which leaves amber and red to mean that something needs attention. */
@palette { color: #1d5c8f; gray: warm }

.brand svg { background: #f5b31b; color: #1c1a17 }
.short-form { max-width: 28rem }
.pair { display: grid; grid-template-columns: 1fr 1fr; gap: 1rem }
.two-lines small { display: block; color: var(--muted-foreground); font-weight: 400 }
.lobby { padding-top: 12vh }

.sign-in { width: 100%; max-width: 24rem; margin-inline: auto }
.signed-out { visibility: hidden }
.sign-in-again { width: 26rem; border: 0; background: none; box-shadow: none }
.sign-in-again[open] { display: grid; gap: 1rem }
.sign-in-again > .row { order: -1 }
.sign-in-again::backdrop { background: var(--background) }
