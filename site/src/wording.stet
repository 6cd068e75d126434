// The sentences that say how a game stands.
import ./rules/game { last_turn }
import ./rules/grid { Spot }
import ./rules/herds { ElephantId }
import ./rules/night { Night }

// As in "Asha, Bibi and Chui".
pub fn listed(items: [Text]) -> Text {
  last = items.last() else return ""
  if items.size == 1 { last } else { "{items[..items.size - 1].join(", ")} and {last}" }
}

pub fn elephants(ids: [ElephantId]) -> Text { listed(ids.map(id => "{herds.name(id)}")) }

pub fn tiles(spots: [Spot]) -> Text { listed(spots.map(grid.name)) }

pub fn prompt(night: Night) -> Text {
  game = night.game
  mover = game.mover().label
  if game.is_over() { return "The night is over." }
  if game.allows(:wait) { return "{mover} can't move, and has to wait." }
  if not night.needs_a_person() { return "{mover} is weighing the roof…" }
  whose = if night.setup.computer is none { "{mover}'s" } else { "Your" }
  "{whose} turn. Walk to a dot, or dig a marked block."
}

// It's none unless some roof is going to fall before the night ends.
pub fn warning(night: Night, in_danger: [ElephantId]) -> Text? {
  game = night.game
  if game.is_over() { return none }
  is_red = game.cave.warnings.has(:sagging)
  is_amber = game.cave.warnings.has(:cracked) and game.turn + 2 <= last_turn
  falls = try timing(is_red, is_amber)
  if in_danger.is_empty() { return falls }
  "{falls} {elephants(in_danger)} {if in_danger.size == 1 { "is" } else { "are" }} in danger."
}

table timing(is_red: Bool, is_amber: Bool) -> Str? {
  true | true => "The red roof falls after this move, and the amber after the next."
  true | false => "The red roof falls after this move."
  false | true => "The amber roof falls once both herds have moved."
  false | false => none
}
