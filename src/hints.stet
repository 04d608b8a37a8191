// Writes out a puzzle's working, for a reader who's stuck.
import ./board { Failure }
import ./names { initial }
import ./pages
import ./puzzle { Label }
import ./solver { Solved }
import ./steps { Grade, Step }
import ./towers { tower_number }

// `grade` and `added` are those on the puzzle's page, if it has them.
pub fn text(solved: Solved, seed: u64, grade: Grade? = none, added: Size? = none) -> Text {
  proved require pages.is_true_of(solved.puzzle, grade, added)

  foot = pages.foot(solved.puzzle, seed, grade, added)
  var lines = "{foot}\nGrade: {steps.grade(solved.puzzle).words}\n"
  for hint in steps.working(solved) {
    lines.add(match hint {
      :step(step) => step_lines(step)
      :from_key(label) => "The key has {placing(label)}.\n"
    })
  }

  lines
}

fn step_lines(step: Step) -> Text {
  if step.failures.is_empty() {
    return match step.subject {
      :town(_) => "{placing(step.label)}: its only tower.\n"
      :tower(_) => "{placing(step.label)}: the only town that fits.\n"
    }
  }

  step.failures.map(failure => failure_line(failure)).join("") + "So {placing(step.label)}.\n"
}

fn failure_line(failure: Failure) -> Text {
  forced = failure.forced.map(label => "{placing(label)}, ").join("")
  dead_end = match failure.stuck {
    :town(town) => "no tower for {initial(town)}"
    :tower(tower) => "no town for {tower_number(tower)}"
  }

  "{placing(failure.choice)}? Then {forced}{dead_end}.\n"
}

fn placing(label: Label) -> Text { "{initial(label.town)} at {tower_number(label.tower)}" }
