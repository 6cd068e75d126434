// Describes the tile that's aimed at, and weighs a mouthful against the passages that it would
// close.
import math
import ./controls
import ./rules/forecast { Forecast }
import ./rules/grid
import ./rules/ground { Ground }
import ./session
import ./wording

pub view Scales() {
  <section class="scales" aria-label="Scales" aria-live="polite">
    if controls.aim is some(aim) {
      <h2 id="tile">{wording.tile_title(session.game, aim)}</h2>
      <p class="about">
        <span id="detail">{wording.tile_detail(session.game, aim)}</span>
        if controls.offer is some(move) {
          <b id="offer">{wording.offer(session.game, move)}</b>
        }
      </p>
    } else {
      <h2>"Weigh a mouthful"</h2>
      <p class="advice">"Point at a block to see what it would bring down."</p>
    }
    <Balance salt={controls.forecast?.salt else 0} closed={controls.forecast?.tiles_closed else 0}/>
    if controls.forecast is some(forecast) { <Costs forecast={forecast}/> }
    if controls.offer is not none and controls.is_aim_fresh {
      <b id="invitation" class.touch-only={not controls.is_tapping}>"Tap it again to go ahead."</b>
    }
    if controls.forecast is none { <Legend/> }
  </section>
}

const beam = 88.0

view Balance(salt: Int, closed: Int) {
  live tilt = (F64(closed - salt) * 2.2).clamp(-14.0, 14.0)
  live drop = beam * (@tilt * math.pi / 180.0).sin()

  <div class="balance">
    <svg viewBox="0 0 300 88" aria-hidden="true">
      <path class="stand" d="M150 26V82M126 84H174"/>
      <path id="beam" class="beam" d="M62 26H238" style.rotate="{@tilt}deg"/>
      <circle cx="150" cy="26" r="5"/>
      <g class="pan" style.translate="62px {26.0 - @drop}px">
        <path
          class="salt"
          style.scale={heap(salt)}
          d="M-17 30-21 15-9 20-5 3 4 12 12 7 20 20 16 30Z"
        />
        <Pan/>
      </g>
      <g class="pan" style.translate="238px {26.0 + @drop}px">
        <path
          class="stone"
          style.scale={heap(closed)}
          d="M-24 30-19 18-9 17-5 7 6 6 11 16 20 18 24 30Z"
        />
        <Pan/>
      </g>
    </svg>
    <p id="gain"><strong class="gain">"+{salt}"</strong>" salt"</p>
    <p id="loss">
      <strong class.loss={closed > 0}>"{closed}"</strong>
      if closed == 1 { " tile closed" } else { " tiles closed" }
    </p>
  </div>
}

// How large to draw what's in a pan.
fn heap(weight: Int) -> F64 { min((F64(weight) / 6.0).sqrt(), 1.2) }

view Pan() {
  <path class="cords" d="M-30 30 0 0 30 30"/>
  <path class="dish" d="M-32 30H32Q0 48-32 30Z"/>
}

view Costs(forecast: Forecast) {
  <ul class="strains" aria-label="Pillars that would take the load">
    for strain in forecast.strains key strain.pillar {
      <li class.cracks={strain.is_too_much()}>
        "{grid.name(strain.pillar)}: {strain.before} → {strain.after} of {strain.strength}"
        if strain.is_too_much() { ", cracks" }
      </li>
    }
  </ul>
  <ul class="costs">
    for cost in wording.costs(session.game, forecast) {
      <li class.caught={cost.names_who_is_caught}>{cost.sentence}</li>
    }
  </ul>
}

view Legend() {
  <ul class="legend">
    for ground in Ground.all.filter(ground => ground.is_pillar()) {
      <li><b class={ground.name}>"{ground.salt}"</b>"carries {ground.strength}"</li>
    }
  </ul>
  <p>"A block's number is its salt. Its lamps are the roof tiles that it carries."</p>
}
