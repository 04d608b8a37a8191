// Writes out a puzzle's working, for a reader who's stuck.
import ./board { Failure }
import ./edition { Edition }
import ./names { initial }
import ./puzzle { Label }
import ./steps { Step }
import ./towers { tower_number }

pub fn text(printed: Edition) -> Text {
  var lines = "{printed.question.foot()}\nGrade: {steps.grade(printed.solved.puzzle).words}\n"
  for hint in steps.working(printed.solved) {
    lines.add(match hint {
      :step(step) => step_lines(step)
      :from_key(label) => "The key has {placing(label)}.\n"
    })
  }

  lines
}

fn step_lines(step: Step) -> Text {
  if step.failures.is_empty() {
    return match step.subject {
      :town(_) => "{placing(step.label)}: its only tower.\n"
      :tower(_) => "{placing(step.label)}: the only town that fits.\n"
    }
  }

  step.failures.map(failure => failure_line(failure)).join("") + "So {placing(step.label)}.\n"
}

fn failure_line(failure: Failure) -> Text {
  forced = failure.forced.map(label => "{placing(label)}, ").join("")
  dead_end = match failure.stuck {
    :town(town) => "no tower for {initial(town)}"
    :tower(tower) => "no town for {tower_number(tower)}"
  }

  "{placing(failure.choice)}? Then {forced}{dead_end}.\n"
}

fn placing(label: Label) -> Text { "{initial(label.town)} at {tower_number(label.tower)}" }
