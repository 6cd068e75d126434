// The sentences that say how a game stands.
import ./rules/forecast { Forecast }
import ./rules/game { Game, Move }
import ./rules/grid { Spot }
import ./rules/herds { ElephantId }
import ./rules/night { Night }

// As in "Asha, Bibi and Chui".
pub fn listed(items: [Text]) -> Text {
  last = items.last() else return ""
  if items.size == 1 { last } else { "{items[..items.size - 1].join(", ")} and {last}" }
}

pub fn elephants(ids: [ElephantId]) -> Text { listed(ids.map(id => "{herds.name(id)}")) }

pub fn tiles(spots: [Spot]) -> Text { listed(spots.map(grid.name)) }

pub fn moves(count: Int) -> Text { count.with_noun("move", "moves") }

pub fn clock(game: Game) -> Text {
  if game.is_in_head_start() { return "Head start: {moves(game.head_start_left)} left" }
  "Round {game.round()} of {game.rounds()}"
}

pub fn prompt(night: Night) -> Text {
  game = night.game
  mover = game.mover().label
  if game.is_over() { return "The night is over." }
  if game.is_stuck() { return "{mover} can't move, and has to wait." }
  if not night.needs_a_person() { return "{mover} is weighing the roof…" }
  whose = if night.kind.is_played_by_hand(:slate) { "{mover}'s" } else { "Your" }
  "{whose} turn. Walk to a dot, or dig a marked block."
}

// When the marked roof falls, and who is in danger. It's none unless some roof is marked.
pub fn notice(game: Game) -> Text? {
  if game.is_over() or game.cave.is_calm() { return none }
  var sentences = List<Text>()
  is_red = game.cave.warnings.has(:sagging)
  if timing(is_red, forecast.will_amber_fall(game)) is some(falls) { sentences.push(falls) }

  in_danger = forecast.in_danger(game)
  if not in_danger.is_empty() {
    verb = if in_danger.size == 1 { "is" } else { "are" }
    sentences.push("{elephants(in_danger)} {verb} in danger.")
  }

  if is_past_harm(game) {
    sentences.push("No fall can cost {game.mover().label} anything now.")
  }

  sentences.join(" ")
}

// Whether the notice says that no fall can cost the herd to move anything.
pub fn is_past_harm(game: Game) -> Bool { game.round() == game.rounds() }

table timing(is_red: Bool, is_amber: Bool) -> Str? {
  true  | true  => "The red roof falls after this move, and the amber after the next."
  true  | false => "The red roof falls after this move."
  false | true  => "The amber roof falls once both herds have moved."
  false | false => none
}

// A sentence about what a dig would cost. A phone brings the one that names elephants forward.
pub data Cost { key sentence: Text, names_who_is_caught: Bool = false }

pub fn costs(game: Game, forecast: Forecast) -> List<Cost> {
  var lines = damage(game, forecast).map(sentence => Cost { sentence })

  // Danger depends on when the roof falls, so it's told even if nothing more would be buried.
  if not forecast.caught.is_empty() {
    sentence = "{elephants(forecast.caught)} would have to get clear."
    lines.push(Cost { sentence, names_who_is_caught: true })
  }

  // What a dig cracks now falls with this herd's next move, which is its last.
  if game.round() == game.rounds() - 1 and not forecast.buried.is_empty() {
    lines.push(Cost { sentence: "It would fall too late to cost {game.mover().label} anything." })
  }

  lines
}

fn damage(game: Game, forecast: Forecast) -> List<Text> {
  if forecast.buried.is_empty() {
    is_quiet = game.cave.is_calm() and forecast.cracks().is_empty()
    return [
      if is_quiet { "The roof would hold." } else { "It would bring nothing more down tonight." },
    ]
  }

  var lines: List<Text> = [closures(forecast)]
  if forecast.salt_lost > 0 {
    lines.push("{forecast.salt_lost} salt would be crushed or shut away.")
  }

  lines
}

fn closures(forecast: Forecast) -> Text {
  if forecast.tiles_closed == 0 { return "Rubble would fall, but close no passage." }
  shut_off = forecast.cut_off.size
  buried = (forecast.tiles_closed - shut_off).with_noun("tile", "tiles")
  more = if shut_off == 0 { "" } else { ", and shut off {shut_off} more" }
  "Rubble would bury {buried} of passage{more}."
}

pub fn tile_title(game: Game, spot: Spot) -> Text {
  ground = game.cave.terrain[spot]
  what = if game.elephant_at(spot) is some(id) { herds.name(id) } else { ground.label }
  if ground is :bedrock | :outside { what } else { "{what} at {grid.name(spot)}" }
}

// How a tile stands toward the roof.
pub fn tile_detail(game: Game, spot: Spot) -> Text {
  cave = game.cave
  ground = cave.terrain[spot]
  if game.elephant_at(spot) is some(id) and game.is_resting(id) {
    if game.elephants[id].is_sleeper { return "Sleeps through this lesson." }
    return "Backed out, and is resting."
  }

  rock = cave.supports[spot]
  match ground {
    :outside => "There's no roof out here."
    :bedrock => "It carries any load, and can't be dug."
    :rubble => "Clearing it takes a turn, and feeds nobody."
    :floor if cave.terrain[rock] == :bedrock => "Its roof rests on bedrock."
    :floor => "Its roof rests on {grid.name(rock)}."
    else => "It carries {cave.loads[spot].with_noun("roof tile", "roof tiles")}, and can take {ground.strength}."
  }
}

pub fn offer(game: Game, move: Move) -> Text {
  match move {
    :dig(id, _) => "{herds.name(id)} can dig it."
    :walk(id, goal) if forecast.unsafe_floor(game).has(goal) => {
      "{herds.name(id)} can walk here, but would be in danger."
    }
    :walk(id, _) => "{herds.name(id)} can walk here."
    :wait => ""
  }
}
