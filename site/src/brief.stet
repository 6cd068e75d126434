// What the open lesson is about, and what it asks for.
import ./commands
import ./rules/lessons { Lesson }

pub view Brief(lesson: Lesson) {
  <section id="brief" aria-label="Lesson">
    <h1>
      <span class="place">"Lesson {lesson.number()} "</span><span id="title">{lesson.title}</span>
    </h1>
    <p id="idea">{lesson.idea()}</p>
    <p id="goal">{lesson.goal.label()}</p>
    <button class="small" on.click={commands.run(:leave_lesson)}>"Back to my game"</button>
  </section>
}
