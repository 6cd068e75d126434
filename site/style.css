@import "stet/look";

@palette { color: #f08fa8 }

:root {
  --font-heading: "Iowan Old Style", "Palatino Linotype", Palatino, Georgia, serif;
  --ochre: #f3b970;
  --slate: #a3c6ec;
  --rose: #f7a8ba;
  --amber: #ffc247;
  --alarm: #ff8672;
  --dim: #b0a4ba;
  --panel: #1f1925;
  --edge: #372d40;
  color-scheme: dark;
}

body { background: #130f17; color: #f1ebf3 }

dialog { border-color: var(--edge); background: var(--panel) }

/* On a phone everything is in one column, with the cave near the top. */
.night {
  --goal-height: 0px;
  --brief-height: 0px;
  display: grid;
  gap: 10px;
  max-width: 760px;
  margin: 0 auto;
  padding: 10px 6px 24px;
  grid-template-columns: minmax(0, 1fr);
  background: none;
  outline: none;
}

/* A lesson keeps its goal in sight over the cave, and its words take more room than the title did. */
.night.lesson { --goal-height: 50px; --brief-height: 80px }

.night h1 { margin: 0; font-size: 1.4rem; line-height: 1.15; text-align: center }

.stage {
  position: relative;
  justify-self: center;
  width: min(100%, (100dvh - 12px - var(--goal-height)) * 1300 / 1080);
}

/* An upright phone leaves room under the cave for the longest notice, and the top of the scales. */
@media (orientation: portrait) and (any-pointer: coarse) {
  .night { gap: 6px; padding-top: 6px }
  .night > header h1 { font-size: 1rem }
  .stage { max-width: max(308px, (100svh - 350px) * 1300 / 1080) }
}

/* A mouse loses its aim if it scrolls, so the cave leaves room for the scales under it. */
@media (hover: hover) {
  .stage { max-width: max(308px, (100dvh - 400px) * 1300 / 1080) }
}

.notes { display: flex; flex-direction: column; gap: 10px; min-height: 0 }

/* With room, the cave is as large as the window allows, and the rest goes beside it. */
@media (min-width: 640px) and (orientation: landscape) {
  .night {
    --cave-width: min((100dvh - 32px) * 1300 / 1080, 100vw - 400px);
    --journal-height: none;
    grid-template-columns: var(--cave-width) 340px;
    grid-template-rows: auto auto auto minmax(0, 1fr) auto;
    gap: 12px 20px;
    place-content: center;
    max-width: none;
    height: max(100dvh, 620px + var(--brief-height));
    padding: 16px;
  }

  .night > * { grid-column: 2 }
  .night > .stage {
    position: sticky;
    inset-block: 16px;
    grid-area: 1 / 1 / -1 / 2;
    align-self: center;
    max-width: none;
  }

  .notes { overflow-y: auto; scrollbar-width: thin }
  .night h1 { font-size: 1.65rem }
}

/* With only just enough room, the side and the margins give up some of theirs. */
@media (640px <= width < 820px) and (orientation: landscape) {
  .night {
    --cave-width: min((100dvh - 32px) * 1300 / 1080, 100vw - 338px);
    grid-template-columns: var(--cave-width) 310px;
    column-gap: 12px;
    height: max(100dvh, 660px + var(--brief-height));
    padding-inline: 8px;
  }
}
