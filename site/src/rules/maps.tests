import ./grid { all_spots }
import ./routes

fn expect_fair(game: Game) {
  terrain = game.cave.terrain
  way_in = routes.steps_from_outside(terrain)
  for spot in all_spots {
    expect terrain[spot] == terrain[mirrored(spot)]
    expect game.cave.loads[spot] == game.cave.loads[mirrored(spot)]
    if terrain[spot] == :floor { expect way_in[spot] is not none }
  }

  expect game.cave.salt_left() >= 60
}

test "each drawn cave stands, is the same for both herds, and has no floor cut off" {
  for site in [Site.kitum, Site.makingeny, Site.ngwarisha] { expect_fair(start(site, 0)) }
}

test "so is any unmapped cave" (seed: Int) { expect_fair(start(:unmapped, seed)) }

test "an unmapped cave is fixed by its seed" {
  expect start(:unmapped, 7) == start(:unmapped, 7)
  expect start(:unmapped, 7) != start(:unmapped, 8)
}
