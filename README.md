# Pillars of the Salt Cave

Two elephant herds, Ochre and Slate, scrape salt from a cavern, eating the very pillars that hold up
its roof. The better-fed herd after 24 rounds wins.

It's a board game in a web page, for anyone who likes to think a few moves ahead. You lead Ochre,
against the computer at one of three levels or against a friend on the same screen. There are three
drawn caves, and a made-up one that's different each time. If you're new to it, seven short lessons
teach the game, and Ochre can be given a head start.

## A first crack

You need Stet, which the game is written in. Run this in the project's folder, and then open
http://127.0.0.1:8080.

    stet run

A tile is named by the letter and the number at the cave's edges.

1. Click **New**, choose **Kitum**, **A friend** and **None**, and click **Enter the cave**.
2. Click E5, and Asha walks there. For Slate, click J8.
3. Point at the rose salt on F5. The scales beside the cave weigh "+6 salt" against "3 tiles closed",
   and warn that "Asha would have to get clear."
4. Click F5 anyway. Its roof shifts onto F4, which can't carry it, and five tiles turn amber. The
   journal says "Asha eats 6 salt at F5. F4 cracks!"
5. For Slate, click I8. The tiles turn red, and the notice says "The red roof falls after this move.
   Asha is in danger."
6. Click E7. Asha gets clear, and the journal says "Asha walks to E7. Rubble falls on 5 tiles."

## How to play

Click a dot to walk there, or a marked block to dig it. Click or drag an elephant to choose who goes.
A click out of the chosen elephant's reach sends the nearest one that can go, and the scales name it
first.

Point at any block, and the scales weigh its salt against the passage that it would close, while the
map shows where its roof would go. A finger taps once to look and again to move, and so does any pen,
whether or not it hovers. The arrow keys and Enter work too, and **Rules** lists the other keys. Only
the arrows repeat when they're held.

**Hint** aims at a good move, **Roof** shows what every tile rests on, and **Undo** takes back your
last move. There's no redo, and a new game replaces the old one for good, after a warning. Against the
computer, the result also says "You win.", "You lose." or "It's a draw."

The browser keeps the game with its head start, the open lesson with its moves, and the ticks on the
lessons that you've passed. They all survive a reload, and every tab shows the same ones. If a tab has
fallen behind another, whatever is done there next only brings it up to date. Slate replies once, in
every tab, even if the one that moved has closed. After a reload, a reply that was due is already there.

## The rules

- A turn walks one elephant up to four tiles, or digs a block that shares an edge with one. A herd
  waits only if it has no move. A round is a turn for each herd.
- Each step crosses an edge onto the cave's floor, and never onto the hillside or through another
  elephant. So one in the cave's mouth can't step outside to get clear.
- Gray salt feeds 1 and carries 5 roof tiles, white feeds 3 and carries 4, and rose feeds 6 and
  carries 3. A block's own tile counts. Bedrock carries anything, and can't be dug.
- Each roof tile rests on the nearest rock in a straight line. A tie goes to the rock that's deeper in
  the cave, and then to the one nearer the middle.
- An overloaded pillar cracks, and every tile on it is marked. A mark is amber with one crack, and then
  red with two. Each herd gets one move, and then those tiles become rubble. Eating the pillar doesn't
  stop that. A tile that shifts onto a cracked pillar later gets a full round of its own.
- Rubble blocks the way, and has no roof left to carry. Clearing it takes a turn and feeds nobody, and
  the tile then needs carrying again.
- An elephant that would be buried, or shut off from daylight, backs out to the hillside and misses
  its herd's next two turns. It's then stuck for as long as another elephant, of either herd, stands
  on the tile in front of it.
- The night ends after 24 rounds, or when no salt is left. Equal herds draw. Roof that's still marked
  then never falls, so a mark made in the last round is painted, but harms nobody.

### Danger and the scales

An elephant is **in danger** if, staying where it is and with nobody digging again, it would have to
back out before its own herd's last move. So a fall that comes with Ochre's last move can endanger
only Slate, and one that comes with Slate's endangers nobody. If a fall will crush the last salt, the
night ends there, and the last moves come that much sooner. An elephant under a late fall still backs
out, but has no time left to lose.

The notice names each elephant that's in danger, and between moves it has a "!" over it. A walk that
would leave one in danger has a red dot, and the scales say so. For a dig, they name those that it
would put in danger and that aren't in danger without it.

The scales assume that nobody digs again before the roof falls. They leave out what's already
falling, and what the night will end too soon for. The loads that they list are those at the end of
the turn, once any red roof is down.

In the last round but one, if a dig would bring rubble down, its costs end with "It would fall too late
to cost Ochre anything." In the last round, while any roof is marked, the notice ends with "No fall can
cost Ochre anything now." Both name the herd whose move it is. That notice is in calm colors, even if it
names the other herd's elephants, and it says nothing else if the marked roof will never fall.

### A head start

**New** offers Ochre a head start of 3, 6 or 9 moves, in any cave and against anyone. It's None at
first, and is remembered as the cave is.

- Ochre makes those moves before round 1, with any of its elephants. Slate gets no turn between them,
  not even a wait. Round 1 then begins with Ochre's move.
- They have the usual scales, Hint and journal lines, and Undo takes back one at a time. The clock
  counts them down, and the result says how many there were.
- They crack pillars as usual, but bring no fall nearer, since Slate hasn't had its move. Whatever they
  mark stays amber, turns red with Ochre's move in round 1, and falls with Slate's. That holds even if
  the cracks add up and endanger all of Slate.

### Lessons

**Lessons**, or the L key, lists them, with a tick on each that has been passed. Choosing one starts it
afresh. While the game has no moves and no lesson has been passed, "Start with a lesson" opens the first.

| | Title | Rounds | Goal |
|-|-|-|-|
| 1 | Worth the walk | 3 | Eat 12 salt |
| 2 | What holds the roof | 4 | Eat 18 salt |
| 3 | A round's warning | 4 | Eat 15 salt |
| 4 | The way out | 4 | Eat 13 salt |
| 5 | Rubble | 4 | Eat 12 salt |
| 6 | Almost dawn | 4 | Eat 13 salt |
| 7 | Bring it down | 4 | Finish better fed than Slate |

- A lesson is a short night under the usual rules, and never has a head start. The page shows its
  title, its goal and its idea.
- You lead Asha. Elephants that aren't on the map sleep on the hillside throughout.
- Tembo, of the Slate herd, never walks or clears rubble. He eats the richest salt beside him for which
  the scales wouldn't say that he must get clear, and otherwise waits, even though he could move. A tie
  goes to the deeper block, and then to the left one.
- The goal is judged when the night ends, after Slate's last turn. More salt than it asks for passes
  too. Another tab has the tick as soon as Asha has made her last move, without the pause before
  Slate's turn.
- "Lesson passed" offers the next lesson, if there is one. "Not this time" names the last round at
  whose start the goal could still be met, and offers to go back to that start. Where the goal is an
  amount of salt, the result gives "9 of 12 salt" in place of the two scores.
- **Hint** works on Asha's turn, within a second. It aims at a move after which the goal can still be
  met. If there's none, it aims at nothing, and names that round and offers to go back, until the
  position changes. Nothing else reveals early that a lesson is lost.
- Your game is set aside during a lesson. "Back to my game" closes the lesson. So does a new game, with
  the usual warning if the game set aside is under way.

## What must always hold

- In a lesson as in a game, each roof tile's load is assigned exactly once, nothing collapses without a
  full round of warning, and elephants always back out safely.
- Ochre gets exactly the extra moves that were chosen, whatever is undone or reloaded, and each herd
  then has its 24 rounds.
- While a lesson's goal can still be met, following Hint meets it, and the page never says that it has
  slipped away.
- No lesson changes the game set aside, and nobody moves in that game meanwhile.
- A tick is earned only by meeting the goal, and no Undo, retry, new game or stale tab removes it.
- A finger or a pen moves only to a tile that has already been aimed at in the same position. So after
  a new game, an Undo, a reply or a change from another tab, the next tap looks again. A tile that Hint
  has aimed at in this position takes one tap.
- A tab that nobody touches never takes back a move or an Undo, however slow it is, in a game or a
  lesson.
- A game that an older version saved still opens as the same game. If it's from before there were head
  starts, it has none.

## Screens and other limits

- Stet's pages are experimental, and this one has only been tried in Chromium.
- Two tabs that are pressed at almost the same instant may lose a press, since browsers have no lock on
  their storage.
- A saved game is replayed only up to its first move that isn't allowed, and the page doesn't say so.
- With a mouse, the cave and the scales can be in sight together if the window is 700 pixels tall, or
  640 by 400. The longest notices and forecasts need about 60 pixels more than the page then has for
  them. If the scales are cut off, aim with the keys and then scroll.
- On an upright phone of 360 by 640 or more, a first tap on a dig in a game shows the salt, the tiles
  closed, who would have to get clear and "Tap it again to go ahead." They're all in sight with the
  cave, even under a notice, and the rest of the scales follows. The cave doesn't shift between the two
  taps. A smaller screen, one on its side or a lesson may need scrolling, but the invitation always
  comes after those three.
- On a phone, a lesson's goal is in sight with the cave.
- If the browser's graphics restart, the whole cave repaints by itself within a second of the canvas
  coming back.

## What's proved

`stet prove` shows these for every position, in a game or a lesson, in calls that return. They're about
the rules, and stop short of the page.

- **Each roof tile's load is assigned exactly once,** to the nearest rock, with ties settled as above.
  That leaves no tie open, and treats left and right alike. The loads add up to the number of roof
  tiles, and each salt's worth and strength are as above.
- **Nothing collapses without a full round of warning.** A game starts with no marks, and a tile that
  becomes rubble was marked during the last two moves, one by each herd. Every tile on an overloaded
  pillar is marked, and a sound tile is marked for no other reason. It falls with the second move after
  that, not counting a head start's, unless the night ends first. Only falls and digs change the ground.
- **Elephants are safe.** None is ever in rock, under rubble, on another's tile, or shut in by rock or
  rubble, though other elephants can block its way. One that a move leaves with no way to daylight goes
  to its own place on the hillside, and misses its herd's next two turns. Any other stays where its herd
  left it, and loses no time. Which place on the hillside is whose is only tested.
- **The moves that are allowed are exactly those above.** The night ends just when the rules say, and
  until then there's always a move.
- **A move feeds only the herd that makes it,** by the salt in the block that it digs, and the herd
  that's called the leader is the better fed.
- **Ochre gets exactly the head start that its game was set up with,** and none in a lesson. In it no
  roof falls or turns red, and nobody backs out. The herds then take turns, Ochre first, and a game
  lasts 24 rounds unless the salt runs out.
- **The opponent recalculates the loads before it digs.** For each move that it considers, it works out
  the cave as that move really leaves it. It always finds a legal move, at the level that the game was
  set up with. That it heeds those loads and chooses well is only tested.
- **The scales' new loads come true.** For a dig that can be made, each pillar that they list gets the
  load that they give it, and is overloaded exactly if they say so. While no roof is marked, they list
  every pillar that the dig would overload. Their other figures are only tested.
- **No elephant is counted as in danger on its herd's move in the last round, or after it.** That the
  right ones are counted before then is only tested.
- **A saved game is replayed by the rules.** Its moves are played in order, and the replay stops at the
  first one that isn't allowed, and never sooner.

The rest are about lessons. Each lesson's goal, the check of whether it has been met, and that it can be
met from the start are only tested.

- **A lesson's hints are enough.** Until the night ends, there's a hint exactly when Asha can still meet
  the goal, given Tembo's answers. After a hint, or any move that's made without the player, she still can.
- **A goal doesn't count as slipped away while it can still be met.** Once it can't, the round that's
  picked is the last that began with it in reach. That round's number, and going back to it, are only tested.
- **Tembo eats the richest salt that he counts as safe,** with ties settled as above, and otherwise waits.
  Which salt he counts as safe, and that Slate makes no other move, are only tested.
- **No move wakes or shifts a sleeper, and no lesson changes the game set aside.**
- **A tick is added just when its lesson ends with the goal met,** and no move, retry or new game removes
  it. A tab that hears of another's save keeps every tick in that save, and adds one early only if the
  page's own moves will end the lesson with its goal met.

The compiler also checks that a game or a lesson is saved only by way of a press on the cave, a command
or **New**. That a cave can stand is checked each time a game starts in it, and indexes and sums are
checked as the page runs.

## What's only tested

Everything else is only tested, by `stet test --scripts`. That includes all that the page paints and says,
saving and reading back, Undo, keeping tabs in step, that no timer runs a command, that the page plays the
opponent's move, and that a game or a lesson starts in the right cave.

- Random games, head starts and lessons are compared move for move with a slow model that shares no logic
  with the game. So are the scales' figures, who is in danger and the red dots.
- The lessons' hints, and the Matriarch's moves in the last round, are compared with a search of every
  move. Each level outscores the one below in a few fixed games.
- Page tests play by mouse, finger and keys, and read back the page's words and the canvas's pixels. They
  cover the example above, reloads, tabs, storage that's full or damaged, and many shapes of window.
- The scripts in test/ need Python 3. They drive a real Chromium, to try a slow second window, an emulated
  pen and a crash of the graphics.

Nobody has listened to the sounds, or tried a screen reader, a real pen or a phone with larger text. The
focus ring in the list of lessons was only checked by eye. A lesson's Hint was only timed by hand, at under
0.2 seconds in Chromium on a desktop.

## The code

`stet run --watch` rebuilds the page as you edit it, and `stet release` writes the site to site/dist. The
source is in site/src.

- **rules/** has the game, the forecast, the opponent and the lessons, with no vars or views. Start at
  roof.stet, cave.stet and game.stet. coach.stet finds a lesson's hints, and kept.stet has every change to
  what's saved. promises.stet and ways.stet never run: one states promises about any game's moves, and the
  other has steps for the proofs.
- **paint/** draws the canvas. scene.stet paints a frame, and playback.stet times a turn's animation.
- **session.stet** keeps the game and the lessons, **controls.stet** knows what's aimed at, and
  **commands.stet** has the keys. The other files are the views, their words and the sound.
- **Tests** are in the .tests file that's named for their subject. The page tests share player.tests and
  slots.tests. In rules/, sketch.tests writes positions, random_play.tests plays random games, and
  agreement.tests runs them beside the slow model in model.tests.

A saved game or lesson is just its setup and its moves, so changing a map or a rule changes the games that
people have saved. rules/night.tests keeps one, so that a change to the made-up caves is noticed.

Only a press saves, because a slow tab can't tell that its copy of the storage is out of date. The page's
own moves, and a tick that one of them earns, are saved with the next press. Until then each tab works them
out for itself, so they have to depend on nothing but what's saved.

The page uses Stet's look, icons, dialogs and shortcuts. These parts might have fitted, and were left:

- **extra/undo** keeps copies in memory. Dropping moves from the saved list also works after a reload.
- **Toasts** go away by the clock, and the notice has to stay until the roof falls.
- **extra/data_table** is for rows to sort, filter or select. The lessons are seven buttons in a set order.
- **Tooltips** belong to elements, and a tile isn't one. The scales describe it instead.
- **extra/zoomable** takes the drags and arrow keys that the game uses, and the cave fits the screen.
