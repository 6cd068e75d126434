import random
import ./ground { Terrain }
import ./herds { Herd }
import ./maps { Site }
import ./random_play { any_move, play_out, start_even }
import ./sketch { at, drawn, game_in, hall, move_in, play }

fn choice(game: Game, level: Level) -> Move {
  choose(game, level)?.move else panic("the game is over")
}

// Eating the rose salt at F5 overloads F4, whose fall shuts off a whole wall of rose salt.
fn temptation() -> Terrain {
  drawn("""
    ##############
    ####66666#####
    ####.....#####
    #####...######
    #####.3.######
    #####.6.######
    #####.1......#
    ##....###...##
    ##...####...##
    ##...####...##
    ~~~~~~~~~~~~~~
    """)
}

test "it leaves a rich block whose roof would crack the pillar next to it" (level: Level) {
  game = game_in(temptation(), "E5 E3 G3 I9 J9 K9")
  expect choice(game, level) != move_in(game, "E5xF5")
}

test "it eats the same block when the neighbor can take the load" (level: Level) {
  var terrain = temptation()
  terrain[at("F4")] = :bedrock
  game = game_in(terrain, "E5 E3 G3 I9 J9 K9")
  expect choice(game, level) == move_in(game, "E5xF5")
}

test "it cracks that pillar gladly when it's the other herd that would be shut in" (level: Level) {
  game = game_in(temptation(), "E5 B9 C9 E3 F2 G3")
  expect choice(game, level) == move_in(game, "E5xF5")
}

test "it walks out from under a cracked roof" {
  var terrain = hall()
  terrain[at("L6")] = :gray_salt
  game = play(game_in(terrain, "E5 B9 C9 G5 J9 K9"), "E5xF5")
  next = game.after(choice(game, :matriarch)) else panic("its move is allowed")
  expect not next.cave.is_warned(next.elephants[3].spot)
}

test "it waits when it has to, and has no move once the night is over" {
  var game = play(game_in(hall(), "E5 B6 B9 F2 F1 G2"), "E5xF5 G2xG1 E5-E6")
  expect choice(game, :bull) == :wait
  while choose(game, :calf) is some(trial) { game = trial.outcome }
  expect game.is_over()
}

// How far ahead `strong` ends, over a game on each side of the cave.
fn margin(site: Site, strong: Level, weak: Level) -> Int {
  Herd.all.sum(herd => {
    var game = maps.start(site, 3)
    while choose(game, if game.mover() == herd { strong } else { weak }) is some(trial) {
      game = trial.outcome
    }

    game.fed(herd) - game.fed(herd.rival())
  })
}

test "each level beats the one below it" {
  set_time_limit(120s)
  expect Site.all.sum(site => margin(site, :bull, :calf)) > 0
  expect margin(:kitum, :matriarch, :bull) > 0
}

// Eating F5 would crack F4, and threaten to shut in E3 and G3. But it's their herd's last move.
test "it doesn't leave its last mouthful for fear of roof that will never fall" {
  var terrain = temptation()
  terrain[at("F5")] = :gray_salt
  idling = "E3-E2 K9-K8 E2-E3 K8-K9 ".repeat(11) + "E7-E5 K9-K8"
  game = play(game_in(terrain, "E7 E3 G3 I9 J9 K9"), idling)
  expect game.turn == 46 and choice(game, :matriarch) == move_in(game, "E5xF5")
}

// The lead that the herd to move ends with, if both play perfectly. It tries every move.
fn best_lead(game: Game) -> Int {
  game.moves().filter_map(move => game.after(move)).map(next => -best_lead(next)).max()
    else game.fed(game.mover()) - game.fed(game.mover().rival())
}

test "in the last round, the Matriarch's move is the best that there is" {
  set_time_limit(120s)
  var with_marks = 0
  for seed in 0..200 {
    var rng = random.new(seed)

    // Walking about until late leaves salt to be eaten, and pillars to be cracked.
    turns = play_out(start_even(seed), game => {
      otherwise = any_move(game, edit rng)
      rng.choice(game.moves().filter(move => game.turn >= 42 and move is :dig(_, _))) else otherwise
    })

    for turn in turns.filter(turn => turn.before.turn >= 46) {
      trial = choose(turn.before, :matriarch) else panic("the game is over")
      expect -best_lead(trial.outcome) == best_lead(turn.before)
      if not trial.outcome.cave.is_calm() { with_marks += 1 }
    }
  }

  expect with_marks >= 100
}

// What Ochre can count on after `depth` more turns, trying all of each shortlist.
fn worth_to_ochre(game: Game, depth: Int) -> F64 {
  if depth == 0 { return prospects.appraise(game, :ochre) }
  worths = shortlist(game, later_breadth).map(next => worth_to_ochre(next.outcome, depth - 1))
  (if game.mover() == :ochre { worths.max() } else { worths.min() }) else panic("there's a move")
}

test "in a head start, the Matriarch plans on the moves that each herd really gets" {
  set_time_limit(120s)
  var game = maps.start(each(Site.all), 3, head_start: 6)
  while game.mover() == :ochre {
    trial = choose(game, :matriarch) else panic("the game is over")
    worths = shortlist(game, first_breadth).map(it => worth_to_ochre(it.outcome, 3))
    planned = worth_to_ochre(trial.outcome, 3)
    expect (trial.worth - planned).abs() < 1e-6 and worths.all(worth => worth < planned + 1e-6)
    game = trial.outcome
  }
}
