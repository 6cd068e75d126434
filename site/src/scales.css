.scales {
  display: flex;
  flex: none;
  flex-direction: column;
  gap: 5px;
  min-height: 290px;
  padding: 12px 14px;
  border: 1px solid var(--edge);
  border-radius: 14px;
  background: var(--panel);
  font-size: 0.85rem;
  line-height: 1.35;
  text-align: center;
}

h2 { margin: 0; font-size: 1.15rem }

p { margin: 0; color: var(--dim) }

.scales > h2 + p { min-height: 2.7em }

ul { margin: 0; padding: 0; list-style: none }

li { margin: 0 }

.balance { display: grid; grid-template-columns: 1fr 1fr; column-gap: 18%; width: 280px; margin: 0 auto }

svg { grid-column: 1 / -1; width: 100%; overflow: visible; fill: #c9b48a; stroke-linecap: round }

.stand, .beam, .cords { fill: none; stroke: #c9b48a; stroke-width: 4 }
.cords { stroke-width: 1; opacity: 0.6 }
.beam { transform-origin: 150px 26px }
.salt, .stone { transform-origin: 0 30px }
.salt { fill: var(--rose) }
.stone { fill: #8a746c }

.beam, .pan, .salt, .stone {
  transition: rotate 0.45s ease-out, translate 0.45s ease-out, scale 0.2s;
}

.balance p { white-space: nowrap }

strong { color: #f1ebf3; font-size: 1.2rem }
strong.gain { color: var(--rose) }
strong.loss { color: var(--alarm) }

.strains, .legend { display: flex; flex-wrap: wrap; justify-content: center; gap: 4px }

.strains li { padding: 1px 8px; border-radius: 99px; background: #17402b; font-size: 0.8rem }
.strains li.cracks { background: #a82313; font-weight: 600 }

.legend { gap: 12px; margin: 8px 0 2px }
.legend li { display: flex; align-items: center; gap: 5px }
.legend b { width: 24px; border-radius: 7px; color: #26242a; line-height: 22px }
.gray_salt { background: #a3a1a0 }
.white_salt { background: #e4e9ee }
.rose_salt { background: #f59db1 }

#offer { display: block; color: #f1ebf3; font-weight: 600 }

#invitation { color: var(--rose); font-weight: 600 }

@media (hover: hover) {
  .touch-only { display: none }
}

/* On an upright phone, what a second tap would cost comes first, and the rest follows the invitation.
   The height is fixed, since a page that grew shorter could scroll the cave from under the finger. */
@media (orientation: portrait) and (any-pointer: coarse) {
  .scales {
    flex-flow: row wrap;
    place-content: start center;
    align-items: baseline;
    gap: 3px 10px;
    height: 290px;
    padding: 7px 10px;
    overflow-y: auto;
  }

  .about, .costs { display: contents }
  .scales > *, #detail, .costs li { order: 2; width: 100% }
  .scales > h2, #offer { order: 0; width: auto }
  .scales > .advice { order: 0; min-height: 0 }
  .scales > .balance, .costs .caught, #invitation { order: 1 }

  h2 { font-size: 1rem }
  #detail { margin-top: 8px }

  .balance { grid-template-columns: 1fr 90px 1fr; align-items: center; column-gap: 6px }
  .balance svg { grid-area: 1 / 2 }
  #gain { text-align: end }
  #loss { text-align: start }
}
