// All that the page keeps, and every way in which that can change.
import json { Json }
import ./game { Move }
import ./lessons { Lesson }
import ./night { Night, Record, Setup }

pub data Attempt is Json { lesson: Lesson, moves: List<Move> = [] }

pub data Progress is Json { open: Attempt? = none, passed: List<Lesson> = [] }

// The game is set aside while a lesson is open.
pub data Kept { game: Record, progress: Progress }

// `set_moves` is for the night that's shown, and covers both a move and an undo.
pub type Change = set_moves(List<Move>) | new_game(Setup) | open_lesson(Lesson) | leave_lesson

// The night that's shown.
pub fn Kept.night(self) -> Night {
  attempt = @progress.open else return night.replay(@game)
  Night(:lesson(attempt.lesson), attempt.moves)
}

pub fn Kept.after(self, change: Change) -> Kept {
  // No lesson changes the game set aside.
  claim result.game == match change {
    :new_game(setup) => Record { setup }
    :set_moves(moves) if @progress.open is none => Record { setup: @game.setup, moves }
    else => @game
  }

  // No tick is ever lost, and one is earned just when its lesson ends with the goal met.
  claim every lesson: Lesson {
    is_earned = change is :set_moves(moves)
      and @progress.open?.lesson == lesson
      and lesson.goal.is_met(Night(:lesson(lesson), moves).game)
    result.progress.passed.has(lesson) == (@progress.passed.has(lesson) or is_earned)
  }

  var next = self
  match change {
    :set_moves(moves) if @progress.open is some(attempt) =>
      next.progress.note(Attempt { ..attempt, moves })
    :set_moves(moves) => next.game.moves = moves
    :new_game(setup) => {
      next.game = Record { setup }
      next.progress.open = none
    }
    :open_lesson(lesson) => next.progress.open = Attempt { lesson }
    :leave_lesson => next.progress.open = none
  }

  next
}

// It's none if the night is over, or is waiting for a person.
pub fn Kept.after_automatic_move(self) -> Kept? {
  shown = @night()
  @after(:set_moves(shown.moves() + [try shown.automatic_move()]))
}

// After all the moves that the page makes by itself.
pub fn Kept.answered(self) -> Kept {
  claim result.after_automatic_move() is none
  claim result.progress.open?.lesson == @progress.open?.lesson
  claim every lesson: Lesson {
    result.progress.passed.has(lesson)
      == (@progress.passed.has(lesson) or @is_about_to_pass(lesson, result))
  }

  var kept = self
  while kept.after_automatic_move() is some(next) {
    invariant kept.progress.open?.lesson == @progress.open?.lesson
    invariant if @night().game.is_over() { kept == self }
    invariant every lesson: Lesson {
      kept.progress.passed.has(lesson)
        == (@progress.passed.has(lesson) or @is_about_to_pass(lesson, kept))
    }

    kept = next
  }

  kept
}

// What a tab shows when another has saved this. That tab may have seen its lesson end already, so
// the tick comes ahead of the page's own last moves, or a press here could lose it.
pub fn Kept.with_due_tick(self) -> Kept {
  claim result.game == @game and result.progress.open == @progress.open

  // Here too no tick is lost, and the only one that's added is the one that those moves will earn.
  claim every lesson: Lesson {
    result.progress.passed.has(lesson)
      == (@progress.passed.has(lesson) or @is_about_to_pass(lesson, @answered()))
  }

  var next = self
  if @progress.open is not none { next.progress.passed = @answered().progress.passed }
  next
}

// Whether `lesson` is open and still going, and has ended with its goal met in `later`.
spec fn Kept.is_about_to_pass(self, lesson: Lesson, later: Kept) -> Bool {
  @progress.open?.lesson == lesson
    and not @night().game.is_over()
    and lesson.goal.is_met(later.night().game)
}

fn Progress.note(edit self, attempt: Attempt) {
  lesson = attempt.lesson
  is_passed = lesson.goal.is_met(Night(:lesson(lesson), attempt.moves).game)
  if is_passed and not @passed.has(lesson) { @passed.push(lesson) }
  @open = attempt
}
