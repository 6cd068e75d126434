# Reviews

Both bugs below have since been fixed, as have the finger's old aim, the phone's hidden warning and the
pen's single tap. The head start's cracks were settled as built. README.md has the rules.

## 2027-01-09, at b35ff41

One bug, which needs a second, slower tab. None was found in the rules or the head start.

### Bug: an idle second tab can take back a move, or cancel an Undo

**Input.** Start Kitum against the Matriarch, and open the page in a second window too. Leave that one
alone, but make it the slower of the two, with Chromium's CPU throttling at 4×. Both had reduced motion
on. In the first window play B6xC6, and a tenth of a second after the reply, D8xD7.

**Right answer.** It's 6 to 0, and Slate replies again. README.md says that whatever is done in a tab
that has fallen behind "only brings it up to date".

**What it did.** It showed 6 to 0, and then went back to 3 to 0 with Ochre to move, with no notice. D8xD7
was gone from the journal. That happened in all 3 tries, at 4× and 6×.

An Undo is lost in the same way. Press U about 1.1 seconds after B6xC6, just as the reply comes. The game
should be back at "Round 1 of 24" and 0 to 0, but ends up at "Round 2 of 24" and 3 to 0. That happened in
8 of 8 tries at 2×, and 8 of 8 at 4×. With no throttling, nothing was lost in over 50 tries.

README.md allows for two saves "at almost the same instant". But here nobody touches the second tab, and
at 4× any press within about a quarter of a second was lost.

### For the owner to decide

- **A head start can trap two of Slate's elephants before it has moved.** Early cracks all wait for
  round 1 (README.md's open question), so they add up, and Slate has one move to answer them. In
  Makingeny with a friend and 9 moves, B8-D8 E7xF7 E7-G5 G5xG4 G5xG6 G5-I6 I6xI5 I6xI7 I6-G4 puts all three
  in danger and none of Ochre's. After D8-C8, Slate's hint saves Tembo, and Pili and Zuri back out.
- **An elephant that has backed out can be kept out, and the page doesn't say why.** In Kitum with a
  friend, play D5-E5 I8-J8 E5xF5 J8-I8 D8-D9 I8-J8 B6-B7 J8-I8 B7-B6 I8-J8. Asha's rest is over, but Chui
  is in front of her. Click her and point at C9, and the scales offer Chui's walk. README.md gives this
  rule, and lets the other herd do it too, for as long as it likes.
- **A finger's aim is carried into a new game.** Tap E5 once in Kitum, start a new game there, and one tap
  on E5 walks Asha. README.md says "once to look and again to move", and a lesson does drop the aim. The
  scales do show the move first, and Undo takes it back.

### What was tried, and held

- In Chromium: most of the ticket's cases 1, 3, 4 and 6, Undo through a head start, reloads, two tabs, a
  double click, a double tap and a held Enter on **New**, and the result and the scales in small windows.
- A tab on the page from before head starts, beside a new one. It said that it couldn't save, and the
  head start was kept.
- 4,000 random games, over every cave and head start. No elephant lost a turn without a warning on its
  herd's move before, and the scales listed every pillar that a dig overloaded, even under marked roof.
- 100,000 unmapped caves. Each stood, had no floor cut off, and gave Ochre a first move.
- 28 whole games on hints against the Calf, with each head start. Hint after a first move to each tile
  on offer in each lesson took under 0.1 seconds.

## 2027-01-09, a second look, at 3e6a2d9

One small bug, in the painting, which loses nothing. The code hasn't changed since the review above, so
its bug is still open.

### Bug: the cave vanishes when the browser's graphics restart

**Input.** In Kitum with a friend, play D5-E5 I8-J8 E5xF5. Then make Chromium lose its canvases and
restore them, as it does after a graphics driver is reset. I sent the DevTools command
`Browser.crashGpuProcess`, and didn't see it happen unprompted. Wait a few seconds, and point at G5 and
then at H6.

**Right answer.** The cave is painted as it was before, since the browser has given the canvas back.

**What it did.** The elephants, dots, lamps and warnings came back on a blank ground, with no salt, rock,
floor or coordinates. Whatever was pointed at stayed painted, so G5's forecast left G3, G4, H4 and H5
solid red beside the amber roof, though nothing was falling there. The cave vanished in all 4 tries, in
three positions, and was still gone after a minute. The page says nothing. A move, a reload or a resize
brings it back.

### For the owner to decide

- **On a phone, "Tap it again to go ahead." is in sight when the warning under it isn't.** In Kitum, play
  D5-E5 and tap F5 once. At 390 by 664 and at 412 by 780, "Asha would have to get clear." is below the
  screen's edge until the page is scrolled. The map does hatch her tile. README.md promises the whole of
  the scales only with a mouse.
- **A pen that doesn't hover moves with one tap, so its scales can't be read first.** In Kitum with a
  friend, after D5-E5 I8-J8, one tap of an emulated pen on F5 eats it and cracks F4. README.md speaks only
  of a mouse and a finger, and Undo takes it back.

### What was tried, and held

All but the last were on the release build, in Chromium.

- Four whole games on hints, one in each cave, against a build from before head starts. The journals and
  the results were the same.
- Storage that's blocked, full or cut short, the Back button after another tab had moved on, and closing
  the browser just as a head start's first reply was due.
- About 5,000 random clicks, taps, keys, resizes and reloads. Nothing panicked, no tick was lost, no lesson
  changed the game set aside, and the journal always had a line for each saved move.
- Double clicks and double taps on the buttons that change the view, in nine window shapes. Enter and
  Space held on Undo, and keys pressed inside the dialogs.
- Forced colors, a light color scheme and large text. With a mouse at 1366 by 630, the scales had room for
  every dig on offer in 38 positions with a notice.
- With the CPU throttled 6×, Hint and the Matriarch took under half a second in three positions, and so
  did each lesson's first hint.
- In tests, 96 games against the three levels, none of which stalled. In 1,500 random games, those named on
  the scales for a dig in a calm cave, in rounds 1 to 21, were just those in danger after it.
