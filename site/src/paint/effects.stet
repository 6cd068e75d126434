// Whatever flies, falls or glitters.
import browser
import math { tau }
import ../rules/grid { Spot }
import ../rules/ground { Ground, Terrain }
import ./elephant { hide }
import ./playback { Playback, time_to_bite, time_to_fall }
import ./rock { stones_in_a_heap }
import ./shapes { Pen, chipped_box, glow, label, polygon }
import ./space { Point, center, jitter, noise }

// How far the picture is shaken at a moment of a turn.
pub fn tremor(playback: Playback, time: F64) -> F64 {
  age = time - playback.fall_starts() - 0.25
  if playback.fallen.is_empty() or not (0.0 < age < 0.8) { return 0.0 }
  (age * 55.0).sin() * 7.0 * (0.8 - age)
}

pub fn paint_turn(pen: Pen, playback: Playback, time: F64) {
  before = playback.turn.before
  if playback.turn.move is :dig(_, block) {
    ground = before.cave.terrain[block]
    paint_chips(pen, block, ground, time - time_to_bite)
    paint_gain(pen, block, ground.salt, hide(before.mover()).light, time - time_to_bite)
  }

  for spot in playback.fallen { paint_fall(pen, spot, time - playback.fall_starts()) }
}

fn paint_chips(pen: Pen, block: Spot, ground: Ground, age: F64) {
  if not (0.0 < age < 0.6) { return }
  color = if ground == :rubble { "#6b5a54" } else { rock.tint(ground).top }
  for chip in 0..16 {
    speed = 60.0 + noise(block, 130 + chip) * 130.0
    at = center(block).along(F64(chip) * tau / 16.0, 15.0 + speed * age)
    size = 24.0 * (1.0 - age / 0.6) * (0.5 + noise(block, 150 + chip) * 0.5)
    polygon(
      pen,
      chipped_box(at.plus(0.0, age * (age * 330.0 - 130.0)), size, size, size / 3.0, chip),
      color,
    )
  }
}

fn paint_gain(pen: Pen, block: Spot, salt: Int, color: Str, age: F64) {
  if salt == 0 or not (0.0 < age < 1.1) { return }
  at = center(block).plus(0.0, -age.sqrt() * 55.0)
  pen.global_alpha = min(1.0, (1.1 - age) * 3.0)
  glow(pen, at, 55.0, "15 8 15", 0.8)
  label(pen, "+{salt}", at, 52.0, color)
  pen.global_alpha = 1
}

// The stones drop one after another, and then the dust rises.
fn paint_fall(pen: Pen, spot: Spot, age: F64) {
  if 0.0 < age < time_to_fall {
    for stone in 0..stones_in_a_heap {
      share = (age - noise(spot, 170 + stone) * (time_to_fall - 0.3)) / 0.3
      if share < 0.0 { continue }
      pen.global_alpha = min(1.0, share * 3.0)
      rock.paint_stone(pen, spot, stone, lift: 190.0 * max(0.0, 1.0 - share * share))
    }

    pen.global_alpha = 1
  }

  dust = (age - 0.3) / 1.5
  if not (0.0 < dust < 1.0) { return }
  for puff in 0..3 {
    at = center(spot).plus(
      jitter(spot, 180 + puff, 30.0 + 50.0 * dust),
      jitter(spot, 190 + puff, 35.0) - 30.0 * dust,
    )
    glow(pen, at, 60.0 + 60.0 * dust, "196 170 150", min(dust * 6.0, 1.0) * (1.0 - dust) * 0.6)
  }
}

// Now and then, a crystal catches the light.
pub fn paint_glints(pen: Pen, terrain: Terrain, seconds: F64) {
  for spot, ground in terrain {
    if ground.salt < 3 { continue }
    size = ((seconds * 0.7 + noise(spot, 200) * tau).sin() - 0.96) * 350.0
    if size <= 0.0 { continue }
    at = center(spot).plus(31.0, -42.0)
    star = List.filled_by(
      8,
      i => at.along(F64(i) * tau / 8.0, if i % 2 == 0 { size } else { size * 0.2 }),
    )
    polygon(pen, star, "#ffffff")
  }
}

pub fn paint_snore(pen: Pen, at: Point, seconds: F64) {
  for letter in 0..2 {
    age = seconds * 0.45 + F64(letter) * 0.5
    rise = age - age.floor()
    label(
      pen,
      "z",
      at.plus(22.0 + rise * 18.0, -38.0 - rise * 30.0),
      20.0 + rise * 12.0,
      "rgb(255 255 255 / {1.0 - rise})",
    )
  }
}
