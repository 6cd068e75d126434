import widgets/shortcuts
import ./board { Board }
import ./brief { Brief }
import ./commands
import ./help { Help }
import ./journal { Journal }
import ./lesson_list { LessonList }
import ./new_game { NewGame }
import ./result { Result }
import ./scales { Scales }
import ./scoreboard { Scoreboard }
import ./session
import ./sound
import ./status { Status }
import ./toolbar { Toolbar }

// Nothing saves a game without checking first that no other tab has moved on.
claim never uses Storage.set except [session.save, sound.toggle]

// A slow tab can pass that check and still be behind, so only a press may save, and never a timer.
claim never uses session.save except [
  board.press_tile,
  board.press_key,
  commands.run,
  new_game.NewGame,
]

var listener = shortcuts.Listener()

// Only the aim goes on moving while a key is held. An undo that did would wipe out the game.
fn press_shortcut(event: KeyEvent) {
  action = @listener.press(event, commands.all) else return
  if not event.repeat or action is :step(_, _) { commands.run(action) }
}

view Page() {
  <main
    id="night"
    class="night dark"
    class.lesson={session.lesson is not none}
    on.keydown={press_shortcut(event)}
  >
    if session.lesson is none { <header><h1>"Pillars of the Salt Cave"</h1></header> }
    <Scoreboard/>
    if session.lesson is some(lesson) { <Brief lesson={lesson}/> }
    <div class="stage">
      <Board/>
      if session.game.is_over() { <Result key={session.lesson}/> }
    </div>
    <Status/>
    <div class="notes">
      if not session.game.is_over() { <Scales/> }
      <Journal/>
    </div>
    <Toolbar/>
    if commands.open_dialog == :new_game { <NewGame on.close={commands.close_dialog()}/> }
    if commands.open_dialog == :lessons {
      <LessonList on.choose={commands.run(:open_lesson(value))} on.close={commands.close_dialog()}/>
    }
    if commands.open_dialog == :help { <Help on.close={commands.close_dialog()}/> }
  </main>
}
