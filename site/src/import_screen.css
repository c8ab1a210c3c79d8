textarea { field-sizing: fixed; font-family: var(--font-mono, monospace) }
#top { outline: none }
form { max-width: 56rem }
