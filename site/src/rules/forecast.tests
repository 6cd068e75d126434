import random
import ./game { Move }
import ./maps
import ./random_play { any_move, play_out, start_even }
import ./sketch { at, bare_hall, game_in, hall, names, play }

fn start() -> Game { game_in(hall(), "E5 B6 B9 F2 K6 K9") }

fn forecast_of(game: Game, block: Str) -> Forecast {
  weigh(game, at(block)) else panic("there's nothing to dig at {block}")
}

test "the rose salt is weighed against the chamber that it would shut" {
  forecast = forecast_of(start(), "F5")
  expect forecast.salt == 6
  expect forecast.strains == [Strain { pillar: at("F4"), before: 4, after: 7, strength: 4 }]
  expect forecast.shifts == ["E5", "F5", "G5"].map(tile => (at(tile), at("F4")))
  expect names(forecast.buried) == "F3 E4 F4 G4 E5 F5 G5"
  expect names(forecast.cut_off) == "F1 E2 F2 G2 E3 G3"
  expect forecast.tiles_closed == 11
  expect names(forecast.blocks_lost) == "E1 G1 F4" and forecast.salt_lost == 15
  expect forecast.caught == [0, 3]
}

test "a block whose roof goes to bedrock costs nothing" {
  forecast = forecast_of(start(), "A6")
  expect forecast.salt == 1 and forecast.strains.is_empty() and forecast.buried.is_empty()
  expect (forecast.tiles_closed, forecast.salt_lost) == (0, 0)
}

test "a dig isn't blamed for roof that's already falling" {
  forecast = forecast_of(play(start(), "E5xF5"), "L6")
  expect forecast.buried.is_empty() and forecast.caught.is_empty() and forecast.salt_lost == 0
}

// In Kitum, F4 is falling on Asha, and will shut Bibi and 27 salt into the back left corner. Eating
// I4 would bring J4 down too, on Pili, who stands on the only way to L4.
test "a dig that closes more is blamed only for its own tiles, salt and elephants" {
  amber = play(maps.start(:kitum, 0), "D5xD4 K6-K4 B6-B3 I8-J8 D5-E5 J8-I8 E5xF5")
  for game in [amber, play(amber, "I8-J8")] {
    expect in_danger(game) == [0, 1]
    forecast = forecast_of(game, "I4")
    expect names(forecast.buried) == "I4 J4 K4 J5"
    expect forecast.tiles_closed == 2 and forecast.cut_off.is_empty()
    expect names(forecast.blocks_lost) == "J4 L4" and forecast.salt_lost == 7
    expect forecast.caught == [4]
  }
}

test "a dig isn't blamed for its own tile, if a second fall was going to bury that anyway" {
  game = play(maps.start(:unmapped, 1127), "B9xB8 K9xK8 F7xE7 G7xH7 F7-F5 K9-I9 B9xC9 G7xH7 F5xE5")
  expect not game.cave.is_warned(at("D5")) and settled(game.cave, game)[at("D5")] == :rubble
  expect names(forecast_of(game, "D5").buried) == "D4"
}

// F4's tiles would overload F6, but they're rubble before any pillar is judged.
test "eating a pillar whose roof is already red strains nothing" {
  game = play(game_in(hall(), "E5 E4 B9 F2 K6 K9"), "E5xF5 K6xL6")
  forecast = forecast_of(game, "F4")
  expect forecast.strains.is_empty() and forecast.shifts.is_empty()
  expect play(game, "E4xF4").cave.is_calm()
}

test "eating it a turn sooner does crack the next pillar" {
  game = play(game_in(hall(), "E5 B6 B9 G4 K6 K9"), "E5xF5")
  expect forecast_of(game, "F4").cracks() == [at("F6")]
  expect play(game, "G4xF4").cave.is_warned(at("F6"))
}

test "a crack closes nothing if the night ends before it can fall" {
  late = play(start(), "B9-B8 K9-K8 B8-B9 K8-K9 ".repeat(11))
  expect forecast_of(play(late, "B9-B8"), "F5").tiles_closed == 11
  too_late = play(late, "B9-B8 K9-K8")
  expect forecast_of(too_late, "F5").cracks() == [at("F4")]
  expect forecast_of(too_late, "F5").tiles_closed == 0
  expect in_danger(play(too_late, "E5xF5")).is_empty()
}

test "a crack closes nothing if the last salt is crushed before it can fall" {
  game = play(game_in(bare_hall(), "E5 B6 B9 D4 K6 K9"), "E5xF5")
  expect forecast_of(game, "E4").buried.is_empty()

  last = play(game, "D4xE4")
  expect last.cave.warnings[at("E4")] == :cracked and not unsafe_floor(last).has(at("E4"))
  end = play(last, "E5-E4")
  expect end.is_over() and end.elephants[0].spot == at("E4")
}

test "floor and bedrock have no forecast" {
  expect weigh(start(), at("E4")) is none and weigh(start(), at("A1")) is none
}

test "danger covers those who would be shut in, as well as those underneath" {
  expect in_danger(start()).is_empty()
  expect in_danger(play(start(), "E5xF5")) == [0, 3]
}

// Has both herds walk, or wait, until the roof is quiet.
fn wait_out(take game: Game) -> Game? {
  while not game.cave.is_calm() {
    game = try game.after(try game.moves().first_where(move => move is not :dig(_, _)))
  }

  game
}

test "in real games, what falls is what was forecast" {
  var collapses = 0
  for seed in 0..24 {
    var rng = random.new(seed)
    turns = play_out(start_even(seed), game => {
      otherwise = any_move(game, edit rng)
      rng.choice(game.moves().filter(move => move is :dig(_, _))) else otherwise
    })

    for turn in turns {
      (game, move, next) = (turn.before, turn.move, turn.after)
      if move is :dig(_, block) and wait_out(game) is some(spared) and wait_out(next) is some(end) {
        forecast = forecast_of(game, grid.name(block))
        for tile in all_spots.filter(tile => tile != block) {
          is_new = end.cave.terrain[tile] == :rubble and spared.cave.terrain[tile] != :rubble
          expect forecast.buried.has(tile) == is_new
        }

        if not forecast.buried.is_empty() { collapses += 1 }
      }
    }
  }

  expect collapses > 50
}
