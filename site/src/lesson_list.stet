// Lists the lessons, with a tick on each that has been passed.
import icons { Icon }
import widgets/dialog
import ./rules/lessons { Lesson }
import ./session

pub view LessonList(on.choose: Lesson, on.close) {
  <dialog.Dialog aria-label="Choose a lesson" on.close={on.close()}>
    <h2>"Lessons"</h2>
    <ol>
      for lesson in Lesson.all {
        <li>
          <span class="place">"{lesson.number()}"</span>
          <div>
            <button class="plain" on.click={on.choose(lesson)}>{lesson.title}</button>
            <small>"{lesson.rounds} rounds · {lesson.goal.label()}"</small>
          </div>
          if session.passed.has(lesson) {
            <span class="tick" role="img" aria-label="Passed"><Icon name={icons.check}/></span>
          }
        </li>
      }
    </ol>
    <button on.click={on.close()}>"Close"</button>
  </dialog.Dialog>
}
