// Asks for a cave, an opponent and a head start.
import widgets/dialog
import ./rules/game { HeadStart, head_starts }
import ./rules/maps { Site }
import ./rules/night { Setup }
import ./rules/opponent { Level }
import ./session
import ./wording

pub view NewGame(on.close) {
  var site = session.own_setup.site
  var computer: Level? = session.own_setup.computer
  var head_start: HeadStart = session.own_setup.head_start

  fn begin() {
    seed = u32(Random.below(1_000_000))
    session.start(Setup { site: @site, seed, computer: @computer, head_start: @head_start })
    on.close()
  }

  <dialog.Dialog aria-label="New game" on.close={on.close()}>
    <form on.submit={begin()}>
      <h2>"A new night"</h2>
      <fieldset>
        <legend>"Cave"</legend>
        for choice in Site.all {
          <Choice
            group="cave"
            title={choice.label}
            blurb={choice.blurb}
            is_chosen={@site == choice}
            on.choose={@site = choice}
          />
        }
      </fieldset>
      <fieldset>
        <legend>"The Slate herd is led by"</legend>
        for level in Level.all {
          <Choice
            group="rival"
            title={level.label}
            blurb={level.blurb}
            is_chosen={@computer == level}
            on.choose={@computer = level}
          />
        }
        <Choice
          group="rival"
          title="A friend"
          blurb="Take turns on this screen."
          is_chosen={@computer is none}
          on.choose={@computer = none}
        />
      </fieldset>
      <fieldset class="head-start">
        <legend>"Head start for Ochre"</legend>
        for moves in head_starts {
          <Choice
            group="head-start"
            title={if moves == 0 { "None" } else { wording.moves(moves) }}
            is_chosen={@head_start == moves}
            on.choose={@head_start = moves}
          />
        }
      </fieldset>
      <footer>
        if session.own_night.undone() is not none and not session.own_night.game.is_over() {
          <p>"This ends the game that you're playing."</p>
        }
        <button type="button" on.click={on.close()}>"Cancel"</button>
        <button class="primary">"Enter the cave"</button>
      </footer>
    </form>
  </dialog.Dialog>
}

view Choice(group: Literal, title: Str, is_chosen: Bool, blurb: Str? = none, on.choose) {
  <label>
    <input
      type="radio"
      name={group}
      aria-label={title}
      checked={is_chosen}
      on.change={on.choose()}
    />
    <span>
      <b>{title}</b>
      if blurb is some(words) { <small>{words}</small> }
    </span>
  </label>
}
