import ./rules/sketch { at, bare_hall, game_in, hall, play }

test "amber roof isn't warned of if the red will crush the last salt first" {
  game = play(game_in(bare_hall(), "E5 B6 B9 D4 K6 K9"), "E5xF5 D4xE4")
  expect game.cave.warnings.has(:cracked)
  expect notice(game) == "The red roof falls after this move."
}

// F4 is the last salt. Its fall sends Chui out from F3, and Ochre never moves again.
test "nobody is in danger from the fall that ends the night" {
  game = play(game_in(bare_hall(), "E5 B6 F3 D4 K6 K9"), "E5xF5 D4xE4")
  end = play(game, "B6-B7")
  expect end.is_over() and end.elephants[2].spot == at("B10")
  expect notice(game) == "The red roof falls after this move."
}

test "an elephant that a dig endangers is named, even if nothing more would be buried" {
  game = play(game_in(hall(), "E5 B6 B9 F2 K6 K9"), "E5xF5")
  harmless = forecast.weigh(game, at("L6")) else panic("L6 is salt")
  expect costs(game, Forecast { ..harmless, caught: [4] }) == [
    Cost { sentence: "It would bring nothing more down tonight." },
    Cost { sentence: "Pili would have to get clear.", names_who_is_caught: true },
  ]
}
