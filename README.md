# Pillars of the Salt Cave

Two elephant herds scrape salt from a cavern, eating the very pillars that hold up its roof. The
better-fed herd after 24 rounds wins. Play against the computer at one of three levels, or against a
friend on the same screen, in three drawn caves or a made-up one.

    stet run --watch    # serves it at http://127.0.0.1:8080
    stet release        # writes the site to site/dist

It's written in Stet, whose pages are experimental. It has only been tried in Chromium.

## Playing

Click a dot to walk there, or a marked block to dig it. Click or drag an elephant to choose who goes.
Point at any block first, and the scales weigh its salt against the passage that it would close,
while the map shows where its roof would go. A finger taps once to look and again to move. The arrow
keys and Enter work too, and **Rules** lists the other keys.

**Hint** aims at a good move, **Roof** shows what every tile rests on, and **Undo** takes back your
last move. The game is kept in the browser, and every tab shows the same one.

## The rules

- A turn walks one elephant up to four tiles, or digs a block that shares an edge with one. Elephants
  can't pass through each other. A herd waits only if it has no move. A round is a turn for each herd.
- Gray salt feeds 1 and carries 5 roof tiles, white feeds 3 and carries 4, and rose feeds 6 and
  carries 3. A block's own tile counts. Bedrock carries anything, and can't be dug.
- Each roof tile rests on the nearest rock in a straight line. A tie goes to the rock that's deeper in
  the cave, and then to the one nearer the middle.
- An overloaded pillar cracks, and every tile on it is marked. Each herd gets one move, and then those
  tiles become rubble. Eating the pillar doesn't stop that. A tile that shifts onto a cracked pillar
  later gets a full round of its own.
- Rubble blocks the way, and has no roof left to carry. Clearing it takes a turn and feeds nobody, and
  the tile then needs carrying again.
- An elephant that would be buried, or shut off from daylight, backs out to the hillside and misses
  its herd's next two turns.
- The night ends after 24 rounds, or when no salt is left. Equal herds draw.

The scales assume that nobody digs again before the roof falls, and leave out what's already falling.

## What's proved

`stet prove` shows these for every position, in calls that return. They take as given the short
definitions in ground.stet of what's rock, what has a roof and how strong it is, which are only tested.

- **Each roof tile's load is assigned exactly once.** Every tile rests on the rock that the rule above
  prefers to all others, a rock's load is the number of tiles on it, and the loads add up to the
  number of roof tiles. The rule leaves no tie open, and treats the left and right of the cave alike.
  That its formula is the one given above is only tested.
- **Nothing collapses without a full round of warning.** A game starts with no marks, and a tile that
  becomes rubble was marked during both of the last two moves, one by each herd. After any move, every
  tile on an overloaded pillar is marked, a sound tile is marked for no other reason, and a mark
  always runs its course. Painting the marks is only tested.
- **Elephants are safe.** None is ever in rock, under rubble or on another's tile. One that stays
  where rubble falls ends up at its own place on the hillside, with two rounds of rest. Finding the
  ones that are shut in is only tested, and so is where an elephant can walk.
- **The opponent recalculates the loads before it digs.** Its move is a legal one, and each move that
  it considers is appraised on the cave as that move really leaves it, whose loads are proved right
  as above. That it always finds a move, and that it judges well, are only tested.
- **A move feeds only the herd that makes it,** by the salt in the block that it digs, and the herd
  that's called the leader is the better fed.

## What's only tested

- Random whole games are compared, move for move, with a slow model that has its own roof, routes and
  timing (site/src/rules/model.tests).
- The scales' figures are compared with ones worked out by hand, and the rubble that they foretell
  with what then falls in random games.
- Every cave starts stable, symmetrical and connected.
- The opponent leaves a block that would shut its own herd in, and takes it if the pillar can bear
  it or if it would shut in the other herd. Each level outscores the one below in a few fixed games.
- Page tests play by mouse, finger and keys, and read back the score, the warnings, the scales, the
  journal and the canvas's pixels. They cover reloads, two tabs, a full or damaged store, undo while
  the computer is thinking, and five window sizes.

The tests check which sounds a turn asks for, but nobody has listened to them. The page hasn't been
tried with a screen reader.

## The code

| In site/src | |
|-|-|
| rules/ | The game, the forecast and the opponent, with no vars or views. Start at roof.stet, cave.stet and game.stet. |
| paint/ | The canvas. scene.stet paints a frame, and playback.stet times a turn's animation. |
| session.stet, controls.stet, commands.stet | The saved game, what's aimed at, and the keys. |
| The rest | The views, their words and the sound. |

A saved game is just its cave and its moves, so changing a map or a rule changes the games that people
have saved. A replay stops at the first move that's no longer allowed.

It uses Stet's look, icons, dialogs and shortcuts. These parts might have fitted, and were left:

- **extra/undo** keeps copies in memory. Dropping moves from the saved list also works after a reload.
- **Toasts** go away by the clock, and a warning has to stay until the roof falls.
- **Tooltips** belong to elements, and a tile isn't one. The scales describe it instead.
- **extra/zoomable** takes the drags and arrow keys that the game uses, and the cave fits the screen.
