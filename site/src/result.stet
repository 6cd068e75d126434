// Says who won, over the cave.
import ./session
import ./story

// It lets the last move be acted out, and a double click finish, before there's anything to press.
const pause = 1300ms

pub view Result(on.new_game) {
  var is_shown = false

  task appear {
    await sleep(pause)
    @is_shown = true
  }

  if @is_shown {
    <section class="result" role="alert">
      <h2>{story.verdict(session.game)}</h2>
      if session.own_setup.computer is not none {
        <p id="outcome">{story.outcome(session.game.leader())}</p>
      }
      <p class="final">
        <b class="ochre">"{session.game.fed(:ochre)}"</b>" to "
        <b class="slate">"{session.game.fed(:slate)}"</b>
      </p>
      <p>{story.summary(session.night)}</p>
      <div class="row">
        <button on.click={@is_shown = false}>"See the cave"</button>
        <button class="primary" on.click={on.new_game()}>"Play again"</button>
      </div>
    </section>
  }
}
