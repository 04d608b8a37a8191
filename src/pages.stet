// Lays out a page of the puzzle book, as an SVG document.
import markup
import ./drawing { panel_size }
import ./names
import ./puzzle { Puzzle }
import ./solver { Solved }
import ./steps { Grade }

// Pasted into HTML, a page shares its style sheets, classes and ids with the whole book. So each
// rule begins at the page's root, each class has a prefix, and nothing has an id. The sheet also
// resets what its text would inherit from the book, since a name has room only for its own type.
const style: Html = embed "style.svg"
const airship: Html = embed "airship.svg"

const gutter = 32
const panel_top = 164
const width = 2 * panel_size + 3 * gutter
const height = panel_top + panel_size + 48

// What differs between one kind of page and another.
data Content { title: Str, first_line: Str, second_line: Str, map_caption: Str, map: Html }

// No page can be drawn with a grade that isn't its puzzle's, or call a town labeled that isn't.
pub spec fn is_true_of(shown: Puzzle, grade: Grade?, added: Size?) -> Bool {
  (grade is none or grade == steps.grade(shown))
    and if added is some(town) {
      any label in shown.labels { label.town == town }
    }
}

// This isn't given the answer, so it can't give it away. `grade` is none for an ungraded puzzle,
// and `added` is the town whose label was added to the puzzle that the number gives, if any.
pub fn puzzle_page(shown: Puzzle, seed: u64, grade: Grade? = none, added: Size? = none) -> Text {
  proved require is_true_of(shown, grade, added)
  claim solver.answers never called  // Nor does it work the answer out.

  towns = town_names(shown, seed, grade)
  page(shown, seed, grade, added, Content {
    title: "Uncross the Airship Routes",
    first_line: "Write a different town’s initial in each blank tower, so that all the flights can be drawn",
    second_line: "on the map as straight lines and no two cross. There is only one way to do it.",
    map_caption: "THE MOORING TOWERS",
    map: drawing.unsolved_map(
      towns,
      shown.towers.points,
      shown.labels,
      is_numbered: grade is not none,
    ),
  })
}

pub fn key_page(solved: Solved, seed: u64, grade: Grade? = none, added: Size? = none) -> Text {
  proved require is_true_of(solved.puzzle, grade, added)

  towns = town_names(solved.puzzle, seed, grade)
  page(solved.puzzle, seed, grade, added, Content {
    title: "Uncross the Airship Routes: The Key",
    first_line: "These are the same flights twice: as a tangle, and with each town at its own tower.",
    second_line: "The filled towers were given. Any other way to name the rest makes two routes cross.",
    map_caption: "THE ROUTES, UNCROSSED",
    map: drawing.solved_map(towns, solved, is_numbered: grade is not none),
  })
}

pub fn foot(shown: Puzzle, seed: u64, grade: Grade?, added: Size?) -> Text {
  proved require is_true_of(shown, grade, added)

  var line = "No. {seed} · {shown.size()} towns · {shown.routes.size} flights"
  if grade is some(printed) { line.add(" · {printed.words}") }
  if added is some(town) { line.add(" · {names.initial(town)} labeled") }
  line
}

fn town_names(shown: Puzzle, seed: u64, grade: Grade?) -> List<Text> {
  names.for_seed(seed, grade)[..shown.size()]
}

fn page(shown: Puzzle, seed: u64, grade: Grade?, added: Size?, content: Content) -> Text {
  proved require is_true_of(shown, grade, added)

  (left, right) = (gutter, 2 * gutter + panel_size)
  tangle = drawing.tangle(town_names(shown, seed, grade), shown.routes)
  document: Html = """
    <svg xmlns="http://www.w3.org/2000/svg" class="uncross" width="{width}" height="{height}" viewBox="0 0 {width} {height}">
    <title>{content.title}, No. {seed}</title>
    {style}
    <rect class="uncross-paper" width="{width}" height="{height}"/>
    <text class="uncross-title" x="{left}" y="58">{content.title}</text>
    <text class="uncross-rules" x="{left}" y="88">{content.first_line}</text>
    <text class="uncross-rules" x="{left}" y="111">{content.second_line}</text>
    <g transform="translate({width - gutter - 222} 18)">{airship}</g>
    <text class="uncross-caption" x="{left + panel_size / 2}" y="{panel_top - 12}">THE FLIGHTS</text>
    <text class="uncross-caption" x="{right + panel_size / 2}" y="{panel_top - 12}">{content.map_caption}</text>
    <g class="uncross-tangle" transform="translate({left} {panel_top})">
    {tangle}</g>
    <g class="uncross-map" transform="translate({right} {panel_top})">
    {content.map}</g>
    <text class="uncross-footer" x="{width / 2}" y="{height - 19}">{foot(shown, seed, grade, added)}</text>
    </svg>

    """
  document.xml()
}
