@import "stet/look";

/* A workshop's steel blue, which leaves amber and red to mean that something needs attention. */
@palette { color: #1d5c8f; gray: warm }

.brand svg { background: #f5b31b; color: #1c1a17 }
.short-form { max-width: 28rem }
.pair { display: grid; grid-template-columns: 1fr 1fr; gap: 1rem }
.two-lines small { display: block; color: var(--muted-foreground); font-weight: 400 }
.sides { --column-width: 19rem }
.choices { --gap: 0.5rem 1.25rem }
.badges { --gap: 0.25rem 0.5rem }
.later-heading { margin-top: 2rem }
.lobby { box-sizing: border-box; width: 100%; max-width: 28rem; margin-inline: auto; padding: 12vh 1rem 2rem }

/* A dialog stays centred, even if it's drawn in an alert or a row that has no margins. */
dialog:modal { margin: auto; white-space: normal; text-align: start }

/* A question may list things, one to a line. A long list scrolls by itself, so that it opens at its top. */
[role="alertdialog"] p { white-space: pre-line; max-height: 50dvh; overflow-y: auto }

.sign-in { width: 100%; max-width: 24rem; margin-inline: auto }
.signed-out { visibility: hidden }
.sign-in-again { width: 26rem; border: 0; background: none; box-shadow: none }
.sign-in-again[open] { display: grid; gap: 1rem }
.sign-in-again > .row { order: -1 }
.sign-in-again::backdrop { background: var(--background) }

/* The colours of an update's standing, wherever it's drawn. */
.installed { --standing: var(--success-mark) }
.on_time { --standing: light-dark(#8db8de, #4a7fae) }
.late { --standing: var(--warning-mark) }
.no_room { --standing: var(--destructive-fill) }

.bar { display: flex; height: 0.5rem; overflow: hidden; border-radius: 0.25rem; background: var(--accent); print-color-adjust: exact }
.bar > span { background: var(--standing) }
.bar > span + span { border-inline-start: 2px solid var(--card) }

.meter { display: grid; gap: 0.25rem; flex: 0 1 17rem }
.visit { padding: 0.75rem 1rem; break-inside: avoid }
.visit > header { margin: 0; display: flex; flex-wrap: wrap; align-items: center; gap: 0.5rem 1rem }
.visit > header > :first-child { flex: 1 1 9rem }
.visit h3 { margin: 0 }
.visit > .list:not(:empty) { margin-top: 0.75rem; border-top: 1px solid var(--border) }
.visit > .list > li { align-items: center }
.visit > .list > li:last-child { padding-bottom: 0 }
.unplaced { border-style: dashed; border-color: var(--destructive) }
.advice { display: flex; flex-wrap: wrap; align-items: center; justify-content: space-between; gap: 0.5rem 1rem }
#dropped ul { margin-block: 0.25rem 0 }
.preview { display: grid; gap: 0.5rem }
.preview > p { margin: 0 }
.preview:empty { display: none }
.notes { max-width: 65ch; white-space: pre-line; overflow-wrap: anywhere }

.progress { display: grid; gap: 0.35rem; min-width: 12rem }
.legend { display: flex; flex-wrap: wrap; gap: 0 0.75rem; color: var(--muted-foreground) }
.legend > span::before { content: ""; display: inline-block; width: 0.5rem; height: 0.5rem; margin-inline-end: 0.3rem; border-radius: 50%; background: var(--standing) }
