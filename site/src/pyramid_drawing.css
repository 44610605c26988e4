.pyramid { display: grid; gap: 0; margin: 0; padding: 0; list-style: none }

.tier {
  display: grid;
  grid-template: "size course need add" / 9rem 1fr 12.5rem auto;
  column-gap: 1rem;
  align-items: center;
  margin: 0;
}

.tier + .tier { border-top: 1px solid color-mix(in srgb, var(--border) 60%, transparent) }
.size { grid-area: size }
.need { grid-area: need }
.add { grid-area: add }
.size, .need { display: grid; line-height: 1.3 }
.size a { color: inherit; text-decoration-color: var(--border) }
.size a:hover { text-decoration-color: currentColor }
.size strong { font: 700 1.3rem/1.2 var(--font-heading) }
.tier small { color: var(--muted-foreground) }
.tier .mark { color: inherit; font-weight: 600 }
.odds { white-space: nowrap }
.lacking { color: var(--missing) }
.filled { color: var(--pledged) }

.course { display: flex; flex-wrap: wrap; height: 3.75rem; margin-inline: auto }
.tier .course { grid-area: course }

/* The mortar is a transparent border, so that a row's stones add up to its width. */
.stone {
  --mortar: 2px;
  display: flex;
  align-items: center;
  justify-content: center;
  min-width: calc(2 * var(--mortar) + 2px);
  overflow: hidden;
  border: var(--mortar) solid transparent;
  border-radius: calc(3 * var(--mortar));
  background: var(--missing-soft) no-repeat padding-box;
  color: var(--card);
  print-color-adjust: exact;
}

.pledged { background-color: var(--pledged) }
.extra { background-color: color-mix(in srgb, var(--pledged) 62%, var(--card)) }
.covered { background-color: var(--named) }
.short { background-image: linear-gradient(var(--named), var(--named)); background-size: 50% 100% }
.short, .bare { outline: 1px dashed color-mix(in srgb, var(--missing) 70%, transparent); outline-offset: calc(-1px - var(--mortar)) }
.not_needed { background-color: color-mix(in srgb, var(--muted-foreground) 13%, var(--card)) }

.figure { display: flex; flex: 1; min-width: 0; justify-content: center; color: color-mix(in srgb, var(--missing) 55%, transparent) }
.figure :global(svg) { max-width: 85% }
.figure.present { color: #54400f }
.figure.present :global(svg) { fill: currentColor }

.legend { display: flex; flex-wrap: wrap; gap: .4rem 1.25rem; justify-content: center; margin: 0; padding: 0; color: var(--muted-foreground); font-size: .85rem }
.legend li { display: flex; gap: .35rem; align-items: center; margin: 0 }
.legend .stone { width: 1.6rem; height: 1.15rem }

.sketch { display: grid; grid-auto-rows: minmax(0, 1fr); width: 16rem; max-width: 100%; height: 9rem }
.sketch .course { height: auto }
.sketch .stone { --mortar: 1px; outline: 0; --missing-soft: var(--missing-fill) }
.sketch .stone > :global(*) { display: none }

@media (max-width: 60rem) {
  .tier { grid-template: "size need add" "course course course" / auto 1fr auto; gap: .3rem .5rem; padding-block: .5rem }
  .need { text-align: end }
  .tier .course { height: 2.5rem }
  .tier .stone { --mortar: 1px }
  .figure { display: none }
}
