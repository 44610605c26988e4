form { max-width: 52rem }
.levels { display: grid; gap: .6rem }
.level { display: grid; grid-template-columns: 3fr 2fr 2fr 1fr 2fr 2.25rem; gap: .75rem; align-items: baseline }
.level > * { min-width: 0 }
.level > div input { width: 100% }
.level > button { align-self: start }
.mark { grid-column: 1 / -1; justify-self: start; margin-block: -.25rem .5rem }
.headings { color: var(--muted-foreground); font-size: .85rem; align-items: end }
.figure { text-align: end; font-variant-numeric: tabular-nums }
.raises { font-weight: 600 }

@media (max-width: 40rem) {
  .level { grid-template-columns: 4fr 2fr 2fr 2.25rem; gap: .5rem }
  .figure { display: none }
}
