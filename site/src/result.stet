// Says who won, or how a lesson went, over the cave.
import ./commands
import ./rules/coach
import ./rules/lessons { Lesson }
import ./session
import ./slip { Slip }
import ./story

// It lets the last move be acted out, and a double click finish, before there's anything to press.
const pause = 1300ms

pub view Result() {
  var is_shown = false

  task appear {
    await sleep(pause)
    @is_shown = true
  }

  if @is_shown {
    <section class="result" role="alert">
      if session.lesson is some(lesson) {
        <LessonResult lesson={lesson} on.dismiss={@is_shown = false}/>
      } else {
        <GameResult on.dismiss={@is_shown = false}/>
      }
    </section>
  }
}

view GameResult(on.dismiss) {
  <h2>{story.verdict(session.game)}</h2>
  if session.own_setup.computer is not none {
    <p id="outcome">{story.outcome(session.game.leader())}</p>
  }
  <FinalScore/>
  if session.own_setup.head_start > 0 {
    <p>"Ochre had a head start of {session.own_setup.head_start} moves."</p>
  }
  <p>{story.summary(session.night)}</p>
  <div class="row">
    <button on.click={on.dismiss()}>"See the cave"</button>
    <button class="primary" on.click={commands.run(:new_game)}>"Play again"</button>
  </div>
}

view LessonResult(lesson: Lesson, on.dismiss) {
  live is_passed = lesson.goal.is_met(session.game)

  <h2>
    if @is_passed { "Lesson passed" } else { "Not this time" }
  </h2>
  if lesson.goal is :eat(salt) {
    <p class="final"><b class="ochre">"{session.game.fed(:ochre)}"</b>" of {salt} salt"</p>
  } else {
    <FinalScore/>
  }
  if coach.slipped_in(lesson.goal, session.night) is some(round) { <Slip round={round}/> }
  <div class="row">
    <button on.click={on.dismiss()}>"See the cave"</button>
    if @is_passed and lesson.next() is some(next) {
      <button class="primary" on.click={commands.run(:open_lesson(next))}>"Next lesson"</button>
    }
  </div>
}

view FinalScore() {
  <p class="final">
    <b class="ochre">"{session.game.fed(:ochre)}"</b>" to "
    <b class="slate">"{session.game.fed(:slate)}"</b>
  </p>
}
