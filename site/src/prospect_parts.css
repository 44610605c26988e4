/* In a row of badges, this has to look like something to press. */
.take-on:not(.primary) { border: 1px solid var(--primary-text); background: none; color: var(--primary-text) }
.take-on:not(.primary):hover { background: var(--selected) }
