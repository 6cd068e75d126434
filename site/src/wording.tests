import ./rules/night { Setup }
import ./rules/sketch { bare_hall, game_in, play }

test "amber roof isn't warned of if the red will crush the last salt first" {
  game = play(game_in(bare_hall(), "E5 B6 B9 D4 K6 K9"), "E5xF5 D4xE4")
  expect game.cave.warnings.has(:cracked)
  expect warning(Night { setup: Setup {}, turns: [], game })
    == "The red roof falls after this move."
}
