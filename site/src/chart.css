/* Violet and orange can be told apart with any of the common kinds of color blindness. */
.agreed { background: light-dark(#c5c3f0, #55529f); color: light-dark(#24215f, #fff) }
.stricter { background: light-dark(#c2500f, #f0924f); color: light-dark(#fff, #2b1202) }
.gentler { background: light-dark(#2f7f86, #63bcc4) }

ul { display: grid; gap: .75rem; margin: 0; padding: 0; list-style: none }
li { display: grid; grid-column: 1 / -1; grid-template-columns: subgrid; align-items: center }
li, .pair { font-variant-numeric: tabular-nums; overflow-wrap: anywhere }

.by-rule { grid-template-columns: fit-content(40%) 1fr auto auto }
.by-rule :is(strong, small) { text-align: end; white-space: nowrap }
.track { display: flex; height: 1.1rem; overflow: hidden; border-radius: 4px; background: var(--secondary) }

/* The longest bar fills its column, so its figure is drawn in the margin. */
.leanings { --figure-room: max(2rem, var(--digits) * 1ch + .75rem); grid-template-columns: fit-content(40%) 1fr 1fr; gap: 0 }
.to-keep, .to-remove { display: flex; align-items: center; gap: .4rem; min-width: 0; padding-block: .4rem }
.to-keep { justify-content: flex-end; margin-inline-start: var(--figure-room); border-inline-end: 1px solid var(--input) }
.to-remove { margin-inline-end: var(--figure-room) }
small:is(.to-keep, .to-remove) { padding: 0 .5rem; color: var(--muted-foreground); white-space: nowrap }
:is(.to-keep, .to-remove) > * { flex: none }
:is(.to-keep, .to-remove) > div { height: 1.1rem }

.legend { display: flex; flex-wrap: wrap; gap: .25rem 1.25rem }
.legend i { display: inline-block; width: .8em; height: .8em; margin-inline-end: .4rem; border-radius: 2px }

.group { display: grid; gap: .5rem; padding-block: 1.25rem }
.group + .group { border-top: 1px solid var(--border) }
.group h3 { font-size: 1.15rem }
.group h4 { margin: .5rem 0 -.6rem 8.75rem; font: 600 .9rem var(--font-sans) }

.pair { display: grid; grid-template-columns: 8rem 1fr 8rem 15rem; gap: .25rem .75rem; align-items: center }
.pair .left { text-align: end }
.pair p { display: grid }
.bar { display: flex; height: 1.75rem; overflow: hidden; border-radius: 4px; font-size: .8rem; font-weight: 600 }
.bar span { display: flex; gap: .3rem; font-size: .8rem; white-space: nowrap }

/* A figure is left out unless it fits, and so is its arrow. A container query can't read a variable,
   so each part's em is made the width that its figure needs, with a little to spare. */
.bar > div { display: flex; align-items: center; justify-content: center; container-type: inline-size; font-size: calc(var(--digits) * 1.1ch + 1px) }
@container (width < 1em) {
  .bar span { display: none }
}
@container (width >= calc(1em + 1.2rem)) {
  .from-left span::before { content: "←" }
  .from-right span::after { content: "→" }
}

@media (width < 52rem) {
  .group h4 { margin: 0 }
  .pair { grid-template-columns: 1fr 1fr; margin-bottom: .75rem }
  .pair .left { text-align: start }
  .pair .right { grid-area: 1 / 2; text-align: end }
  .pair :is(.bar, p) { grid-column: 1 / -1 }
  .pair p { display: flex; flex-wrap: wrap; justify-content: space-between; align-items: baseline; column-gap: .75rem }
}
