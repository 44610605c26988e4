.facts { --gap: 1rem; --column-width: 15rem; align-items: stretch }
.facts > .card { display: flex; flex-direction: column; gap: .4rem; overflow-wrap: anywhere }
.facts h2 { display: flex; justify-content: space-between; min-height: 1.5rem; color: var(--muted-foreground); font: inherit }
.facts strong { font: 700 1.6rem/1.2 var(--font-heading) }
.facts .row { margin-top: auto; padding-top: .5rem }
