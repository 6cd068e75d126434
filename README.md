# Pillars of the Salt Cave

Two elephant herds scrape salt from a cavern, eating the very pillars that hold up its roof. The
better-fed herd after 24 rounds wins. Play against the computer at one of three levels, or against a
friend on the same screen, in three drawn caves or a made-up one. Seven short lessons teach the game,
and Ochre can be given a head start.

    stet run --watch    # serves it at http://127.0.0.1:8080
    stet release        # writes the site to site/dist

It's written in Stet, whose pages are experimental. It has only been tried in Chromium.

## Playing

Click a dot to walk there, or a marked block to dig it. Click or drag an elephant to choose who goes.
A click out of the chosen elephant's reach sends the nearest one that can go, and the scales name it
first.

Point at any block first, and the scales weigh its salt against the passage that it would close,
while the map shows where its roof would go. A finger taps once to look and again to move, and so
does any pen, whether or not it hovers. The arrow keys and Enter work too, and **Rules** lists the other
keys. Only the arrows repeat when they're held.

A tap's look counts only for the position in which it was made. After a new game, an Undo, a reply or a
change from another window, the next tap looks again. A tile that Hint has aimed at in this position takes
one tap.

**Hint** aims at a good move, **Roof** shows what every tile rests on, and **Undo** takes back your
last move.

The game is kept in the browser, and every tab shows the same one. If a tab has fallen behind another,
whatever is done there next only brings it up to date. Slate replies once, in every tab, even if the one
that moved has closed. After a reload, a reply that was due is already there.

There's no redo, and a new game replaces the old one for good, after a warning. Against the computer,
the result also says "You win.", "You lose." or "It's a draw."

With a mouse, the cave and the scales can be in sight together if the window is 700 pixels tall, or
640 by 400. The longest notices and forecasts need about 60 pixels more than the page then has for
them. If the scales are cut off, aim with the keys and then scroll.

On an upright phone of 360 by 640 or more, a first tap on a dig in a game shows the salt, the tiles
closed, who would have to get clear and "Tap it again to go ahead." They're all in sight with the cave,
even under a notice, and the rest of the scales follows. The cave doesn't shift between the two taps. A
smaller screen, one on its side or a lesson may need scrolling, but the invitation always comes after
those three.

If the browser's graphics restart, the whole cave repaints by itself within a second of the canvas
coming back.

These must always hold:

- A window that nobody touches never takes back a move or an Undo, however slow it is, in a game or a
  lesson. Two windows that are pressed at almost the same instant may still lose a press, since browsers
  have no lock on their storage.
- A finger or a pen moves only to a tile that has already been aimed at in the same position.

## The rules

- A turn walks one elephant up to four tiles, or digs a block that shares an edge with one. Each step
  crosses an edge onto the cave's floor, so never onto the hillside or through another elephant. A
  herd waits only if it has no move. A round is a turn for each herd.
- Elephants don't walk on the hillside, so one in the cave's mouth can't step outside to get clear.
  One that has backed out is stuck for as long as another elephant, of either herd, stands on the
  tile in front of it.
- Gray salt feeds 1 and carries 5 roof tiles, white feeds 3 and carries 4, and rose feeds 6 and
  carries 3. A block's own tile counts. Bedrock carries anything, and can't be dug.
- Each roof tile rests on the nearest rock in a straight line. A tie goes to the rock that's deeper in
  the cave, and then to the one nearer the middle.
- An overloaded pillar cracks, and every tile on it is marked. Each herd gets one move, and then those
  tiles become rubble. Eating the pillar doesn't stop that. A tile that shifts onto a cracked pillar
  later gets a full round of its own. A head start's moves don't count toward that round.
- Rubble blocks the way, and has no roof left to carry. Clearing it takes a turn and feeds nobody, and
  the tile then needs carrying again.
- An elephant that would be buried, or shut off from daylight, backs out to the hillside and misses
  its herd's next two turns.
- The night ends after 24 rounds, or when no salt is left. Equal herds draw. Roof that's still marked
  then never falls, so a mark made in the last round is painted, but harms nobody.

A mark is amber with one crack, and then red with two.

An elephant is **in danger** if, staying where it is and with nobody digging again, it would have to
back out before its own herd's last move. So a fall that comes with Ochre's last move can endanger
only Slate, and one that comes with Slate's endangers nobody. If a fall will crush the last salt, the
night ends there, and the last moves come that much sooner. An elephant under a late fall still backs
out, but has no time left to lose.

The notice names each elephant that's in danger, and between moves it has a "!" over it. A walk that
would leave one in danger has a red dot, and the scales say so. For a dig, they name those that it
would put in danger and that aren't in danger without it.

In round 23, if a dig would bring rubble down, the list of costs ends with "It would fall too late
to cost Ochre anything." In round 24, while any roof is marked, the notice ends with "No fall can cost Ochre
anything now." If the marked roof will never fall, that's the whole notice. Both name the herd whose
move it is. A notice that ends that way is in calm colors, even if it names the other herd's elephants.

The scales assume that nobody digs again before the roof falls. They leave out what's already
falling, and what the night will end too soon for. The loads that they list are those at the end of
the turn, once any red roof is down.

## A head start

**New** offers Ochre a head start of 3, 6 or 9 moves, in any cave and against anyone. It's None at first,
and is remembered as the cave is. Lessons never have one.

- Ochre makes those moves before round 1, with any of its elephants. Slate gets no turn between them, not
  even a wait. Round 1 then begins with Ochre's move.
- They have the usual scales, Hint and journal lines, and Undo takes back one at a time. The clock counts
  them down, and the result says how many there were.
- They crack pillars as usual, but bring no fall nearer, since Slate hasn't had its move. Whatever they
  mark stays amber, turns red with Ochre's move in round 1, and falls with Slate's. That holds even if the
  cracks add up and endanger all of Slate.
- A head start survives a reload and a lesson, and tabs share it.

These must always hold:

- Ochre gets exactly the extra moves that were chosen, whatever is undone or reloaded, and each herd then
  has its 24 rounds.
- A game with no head start plays as it did before there were any, and so does one that was saved then.

## Lessons

**Lessons**, or the L key, lists them, with a tick on each that has been passed. Choosing one starts it
afresh. While the game has no moves and no lesson has been passed, "Start with a lesson" opens the first.

| | Title | Rounds | Goal |
|-|-|-|-|
| 1 | Worth the walk | 3 | Eat 12 salt |
| 2 | What holds the roof | 4 | Eat 18 salt |
| 3 | A round's warning | 4 | Eat 15 salt |
| 4 | The way out | 4 | Eat 13 salt |
| 5 | Rubble | 4 | Eat 12 salt |
| 6 | Almost dawn | 4 | Eat 13 salt |
| 7 | Bring it down | 4 | Finish better fed than Slate |

- A lesson is a short night under the usual rules, and all that holds for rounds 23 and 24 holds for its
  last two. The page shows its title, its goal and its idea. On a phone, the goal is in sight with the cave.
- The player leads Asha. Elephants that aren't on the map sleep on the hillside throughout.
- Tembo never walks or clears rubble. He eats the richest salt beside him for which the scales wouldn't
  say that he must get clear, and otherwise waits, even though he could move. A tie goes to the deeper
  block, and then to the left one.
- The goal is judged when the night ends, after Slate's last turn. More salt than it asks for passes too.
  "Lesson passed" offers the next lesson, if there is one. "Not this time" names the last round at whose
  start the goal could still be met, and offers to go back to that start. Where the goal is an amount of
  salt, the result gives "9 of 12 salt" in place of the two scores.
- **Hint** works on Asha's turn, within a second. It aims at a move after which the goal can still be met.
  If there's none, it aims at nothing, and names that round and offers to go back, until the position
  changes. Nothing else reveals early that a lesson is lost.
- The game is set aside during a lesson, and nobody moves in it. "Back to my game" closes the lesson. So
  does a new game, with the usual warning if the game set aside is under way.
- The open lesson, its moves and the ticks survive a reload, and tabs share them as they share the game.
  After Asha's last move, another tab has the tick at once, without the pause before Slate's last turn.

These must always hold:

- While a lesson's goal can still be met, following Hint meets it, and the page never says that it has
  slipped away.
- No lesson changes the game set aside. A tick is earned only by meeting the goal, and no Undo, retry, new
  game or stale tab removes it.
- The roof, the full round of warning and the elephants' safety are the same in a lesson as in a game.

## What's proved

`stet prove` shows these for every position, in a game or a lesson, in calls that return.
They're about the rules, and stop short of the page. These are only tested: all that the page paints and
says, saving and reading back the choices and moves, Undo, keeping tabs in step, and that a game or a
lesson starts, in the right cave.

- **Each roof tile's load is assigned exactly once.** Every tile rests on the nearest rock, with ties
  settled as above. A rock's load is the number of tiles on it, and the loads add up to the number of
  roof tiles. The rule leaves no tie open, and treats the left and right of the cave alike. Each
  salt's worth and strength are as above.
- **Nothing collapses without a full round of warning.** A game starts with no marks, and a tile that
  becomes rubble was marked during both of the last two moves, one by each herd. Every tile on an
  overloaded pillar is marked, and a sound tile is marked for no other reason. A marked tile falls
  with the second move after it was marked, not counting a head start's, unless the night ends first.
  The ground changes in no other way, except for the one block that's dug.
- **Ochre gets exactly the head start that its game was set up with,** and none in a lesson. The herds
  then take turns, Ochre first, and a game ends 24 rounds later, unless the salt runs out. In a head start
  no roof falls or turns red, and nobody backs out.
- **Elephants are safe.** None is ever in rock, under rubble or on another's tile. None is shut in by rock
  or rubble, though other elephants can block its way. One that a move leaves with no way to daylight
  goes to its own place on the hillside, and misses its herd's next two turns. Any other stays where its
  herd left it, and loses no time. Which place on the hillside is whose is only tested.
- **The moves that are allowed are exactly those above,** down to the four steps, the going round
  other elephants and the waiting. The night ends just when the rules say, and until then there's
  always a move.
- **The opponent recalculates the loads before it digs.** For each move that it considers, it works out
  the cave as that move really leaves it. It always finds a legal move, at the level that the game was set
  up with. That it heeds those loads and chooses well, and that the page plays its move, are only tested.
- **The scales' new loads come true.** For a dig that can be made, each pillar that they list gets the
  load that they give it, and is overloaded exactly if they say so. While no roof is marked, they list
  every pillar that the dig would overload. Their other figures are only tested.
- **No elephant is counted as in danger on its herd's move in the last round, or after it.** That the right
  ones are counted before then is only tested, and so are the red dots and the names on the scales.
- **A move feeds only the herd that makes it,** by the salt in the block that it digs, and the herd
  that's called the leader is the better fed.
- **A saved game is replayed by the rules.** Its moves are played in order, and never one that isn't
  allowed. That the replay doesn't stop early, at a move that is allowed, is only tested.

The rest are about lessons. Each lesson's goal, the check of whether it has been met, and that it can be
met from the start are only tested.

- **A lesson's hints are enough.** Until the night ends, there's a hint exactly when Asha can still meet
  the goal, given Tembo's answers. After a hint, or any move that's made without the player, she still can.
- **A goal doesn't count as slipped away while it can still be met.** Once it can't, the round that's
  picked is the last that began with it in reach. That round's number, and going back to it, are only tested.
- **Tembo eats the richest salt that he counts as safe,** with ties settled as above, and otherwise waits.
  Which salt he counts as safe, and that Slate makes no other move, are only tested.
- **No move wakes or shifts a sleeper.**
- **No lesson changes the game set aside.**
- **A tick is added just when its lesson ends with the goal met,** and no move, retry or new game removes it.

## What's only tested

- Random whole games are compared, move for move, with a slow model that has its own roof, routes and
  timing (site/src/rules/model.tests). So are games with each head start in each cave.
- For each dig on offer in such games, the scales' figures are compared with what the model does
  with and without it: the loads, the tiles buried and closed, the salt lost and who must get clear.
  So is who is in danger. Cases worked out by hand cover a second crack while roof is falling, the
  last round and the last salt.
- As random games end, the names in the notice and on the scales, the offers of walks, the "!" and the
  red dots are compared with who the model puts in danger. The words are also compared in caves
  where the salt runs out early (site/src/danger.tests). The last rounds of two set games are read
  back from the page (site/src/last_rounds.tests).
- The warnings are read back from the canvas: amber and red together, their cracks, the marks while
  a move is acted out, the "!" and the rubble (site/src/warnings.tests).
- Each level is picked on the page, in a position where all three answer differently, and gives its
  own answer. A hint is the Matriarch's.
- Random lessons are compared with the model too, and their hints with a search of every move. Each
  lesson is played on the page badly, well and on hints alone (site/src/lesson_cases.tests, slip.tests),
  and lessons are tried with reloads, two tabs and a tab that's behind (site/src/set_aside.tests).
  Hint's speed was only measured by hand: under 0.2 seconds a press, in Chromium on a desktop.
- In random head starts, the scales, the notice and who is in danger are compared with the model. In
  four fixed ones, Hint is compared with a plain search of the same moves. Head starts are played on the
  page with Undo, reloads, two tabs and a lesson, and a game that was saved before them is opened
  (site/src/head_start.tests).
- Every game's cave starts stable, symmetrical and connected.
- The opponent leaves a block that would shut its own herd in, and takes it if the pillar can bear
  it or if it would shut in the other herd. Each level outscores the one below in a few fixed games.
  In the last round of 200 random games, the Matriarch does as well as a search of every move.
- Page tests play by mouse, finger and keys, and read back the score, the warnings, the scales, the
  journal and the canvas's pixels. They cover drags, held keys, reloads, two tabs, a tab that's
  behind, a full or damaged store, undo while the computer is thinking, and sixty window shapes.
- The longest notices and warnings of 48 random games are measured on six upright touch screens
  (site/src/phone.tests), at the usual text size.
- A tap is tried after each way of aiming and each kind of change (site/src/looks.tests).
- An emulated pen is compared with a finger on random taps (test/pen.py). No real pen has been tried.
- Chromium's graphics are crashed, and the picture is compared with a reload's (test/graphics.py).
- A tab that nobody touches shows each kind of move that the page makes by itself, and saves nothing
  (site/src/untouched.tests). Two real windows are played with one up to six times slower (test/windows.py).

The compiler checks that a game or a lesson is saved only by way of a press on the cave, a command or
**New**. That no timer runs a command is only tested.

Two things are checked at run time: that a cave can stand when a game starts in it, and the guards on
indexes and sums.

The tests check which sounds a turn asks for, but nobody has listened to them. The page hasn't been
tried with a screen reader, and the focus ring in the list of lessons was only checked by eye.

## The code

| In site/src | |
|-|-|
| rules/ | The game, the forecast, the opponent and the lessons, with no vars or views. Start at roof.stet, cave.stet and game.stet. coach.stet finds a lesson's hints, and kept.stet has every change to what's saved. ways.stet is only for the proofs. |
| paint/ | The canvas. scene.stet paints a frame, and playback.stet times a turn's animation. |
| session.stet, controls.stet, commands.stet | The saved game and lessons, what's aimed at, and the keys. |
| The rest | The views, their words and the sound. |

The scripts in test/ drive a real Chromium, for what a page test can't do. They need Python 3, and
`stet test --scripts` runs them.

A saved game is just its setup and its moves, so changing a map or a rule changes the games that people
have saved. A replay stops, without saying so, at the first move that's no longer allowed. night.tests
keeps one saved game, so that a change to the made-up caves is noticed. The open lesson is saved the
same way, with the ticks, under a key of its own.

Only a press saves, because a slow tab can't tell that its copy of the storage is out of date. The page's
own moves, and a tick that one of them earns, are saved with the next press. Until then each tab works them
out for itself, so they have to depend on nothing but what's saved.

It uses Stet's look, icons, dialogs and shortcuts. These parts might have fitted, and were left:

- **extra/undo** keeps copies in memory. Dropping moves from the saved list also works after a reload.
- **Toasts** go away by the clock, and a warning has to stay until the roof falls.
- **extra/data_table** is for rows to sort, filter or select. The lessons are seven buttons in a set order.
- **Tooltips** belong to elements, and a tile isn't one. The scales describe it instead.
- **extra/zoomable** takes the drags and arrow keys that the game uses, and the cave fits the screen.
