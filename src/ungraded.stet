// Makes a puzzle with no grade: labels as few towers as leave just one answer.
import random
import ./drafts { has_good_map }
import ./puzzle { Label, Puzzle }
import ./solver { Solved }
import ./streams
import ./towers { TownCount }

// The limits are from NOTES.md. That no fewer labels would do is left to finished.tests.
spec fn has_few_labels(made: Puzzle) -> Bool {
  1 <= made.labels.size <= 3 and (made.towers.points.size > 6 or made.labels.size <= 2)
}

// The same seed and count always give the same puzzle.
pub fn make(seed: u64, count: TownCount) -> Solved {
  claim result.puzzle.size() == count
  claim has_good_map(result.puzzle) and has_few_labels(result.puzzle)

  var rng = streams.for_ungraded(seed)
  loop {
    if draft(edit rng, count) is some(labeled) {
      return Solved.of(labeled) else panic("the labels exclude every answer but one")
    }
  }
}

// Returns none if this try makes a poor puzzle.
fn draft(edit rng: random.Rng, count: TownCount) -> Puzzle? {
  claim if result is some(made) {
    made.size() == count and has_good_map(made) and has_few_labels(made)
  }

  (unlabeled, answer) = try drafts.unlabeled(edit rng, count)
  rivals = solver.answers(unlabeled).filter(other => other != answer)
  labels = fewest_labels(answer, rivals)
  if not (1 <= labels.size <= max_labels(count)) { return none }

  // allow(slow-guard): there are at most 3 labels to check.
  Puzzle { ..unlabeled, labels }
}

fn max_labels(count: TownCount) -> Int {
  if count <= 6 { 2 } else { 3 }
}

// Returns a smallest set of the answer's labels that every rival disagrees with.
fn fewest_labels(answer: [Int], rivals: [List<Int>]) -> List<Label> {
  var choices: List<List<Label>> = [[]]
  for town, tower in answer {
    choices.append(choices.map(labels => labels + [Label { town, tower }]))
  }

  enough = choices.filter(labels => rivals.all(rival => excludes(labels, rival)))
  enough.min_by(labels => labels.size) else panic("labeling every tower excludes every rival")
}

fn excludes(labels: [Label], rival: [Int]) -> Bool {
  labels.any(label => rival[label.town] != label.tower)
}
