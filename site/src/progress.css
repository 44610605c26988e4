.progress { display: grid; height: .6rem; overflow: hidden; border-radius: 1rem; background: var(--missing-fill); print-color-adjust: exact }
.progress > span { grid-area: 1 / 1; transition: width .4s }
.within-reach { background: var(--named) }
.raised { background: var(--pledged) }
.lacking { color: var(--missing) }

/* Each figure has the color of its part of the bar. */
.key::before { content: ""; display: inline-block; width: .65rem; height: .65rem; margin-inline-end: .4rem; border-radius: 50%; background: var(--missing-fill); print-color-adjust: exact }
.key.pledged::before { background: var(--pledged) }
.key.likely::before { background: var(--named) }
