// The rules, and the keys.
import widgets/dialog
import widgets/shortcuts
import ./commands
import ./rules/game { rounds_in_a_game, rounds_of_rest, stride }
import ./rules/ground { Ground }

fn facts(ground: Ground) -> Text {
  "{ground.label} feeds {ground.salt} and can carry {ground.strength} tiles. "
}

pub view Help(on.close) {
  <dialog.Dialog aria-label="How to play" on.close={on.close()}>
    <h2 tabindex="-1" autofocus>"How to play"</h2>
    <p>
      "On Mount Elgon, elephants walk deep into caves at night to scrape salt from the walls. Two "
      "herds share this one, and the better fed after {rounds_in_a_game} rounds wins."
    </p>
    <h3>"A turn"</h3>
    <p>
      "Walk one elephant up to {stride} tiles, or dig one block beside an elephant. Click an elephant "
      "to choose it. With a finger or a pen, tap a tile once to look and again to move."
    </p>
    <h3>"The roof"</h3>
    <p>
      "Every tile has a roof, which rests on the nearest rock in a straight line. A tie goes to the "
      "rock that's deeper in the cave, and then to the one nearer the middle. A block carries its own "
      "tile too, and its lamps show its load."
    </p>
    <p>
      for ground in Ground.all.filter(ground => ground.is_pillar()) { {facts(ground)} }
      "The dark bedrock carries anything."
    </p>
    <h3>"Cracks and rubble"</h3>
    <p>
      "An overloaded pillar cracks. Each herd then gets one move, and the pillar falls with all the "
      "roof that's marked, even if it has been eaten meanwhile. Rubble holds nothing up, and takes a "
      "turn to clear."
    </p>
    <p>
      "An elephant that would be buried or shut in backs out to the hillside unhurt, and rests for "
      "{rounds_of_rest} rounds."
    </p>
    <details>
      <summary>"Keys"</summary>
      <p>"Enter or Space walks or digs where you're aiming."</p>
      <shortcuts.Sheet commands={commands.all}/>
    </details>
    <button class="primary" on.click={on.close()}>"Back to the cave"</button>
  </dialog.Dialog>
}
