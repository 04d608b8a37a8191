// Lays out a page of the puzzle book, as an SVG document.
import markup
import ./drawing { panel_size }
import ./edition { Edition, Question }
import ./solver

// Pasted into HTML, a page shares its style sheets, classes and ids with the whole book. So each
// rule begins at the page's root, each class has a prefix, and nothing has an id. The sheet also
// resets what its text would inherit from the book, since a name has room only for its own type.
const style: Html = embed "style.svg"
const airship: Html = embed "airship.svg"
const airship_width = 222  // With its tower. The drawing ends level with the right side of the map.

const gutter = 32
const panel_top = 164
const width = 2 * panel_size + 3 * gutter
const height = panel_top + panel_size + 48

// What differs between one kind of page and another.
data Content { title: Str, first_line: Str, second_line: Str, map_caption: Str, map: Html }

// This isn't given the answer, so it can't give it away.
pub fn puzzle_page(question: Question) -> Text {
  claim solver.answers never called  // Nor does it work the answer out.

  page(question, Content {
    title: "Uncross the Airship Routes",
    first_line: "Write a different town’s initial in each blank tower, so that all the flights can be drawn",
    second_line: "on the map as straight lines and no two cross. There is only one way to do it.",
    map_caption: "THE MOORING TOWERS",
    map: drawing.unsolved_map(
      question.town_names(),
      question.puzzle.towers.points,
      question.puzzle.labels,
      is_numbered: question.is_graded(),
    ),
  })
}

pub fn key_page(printed: Edition) -> Text {
  question = printed.question
  page(question, Content {
    title: "Uncross the Airship Routes: The Key",
    first_line: "These are the same flights twice: as a tangle, and with each town at its own tower.",
    second_line: "The filled towers were given. Any other way to name the rest makes two routes cross.",
    map_caption: "THE ROUTES, UNCROSSED",
    map: drawing.solved_map(
      question.town_names(),
      printed.solved,
      is_numbered: question.is_graded(),
    ),
  })
}

fn page(question: Question, content: Content) -> Text {
  (left, right) = (gutter, 2 * gutter + panel_size)
  tangle = drawing.tangle(question.town_names(), question.puzzle.routes)
  document: Html = """
    <svg xmlns="http://www.w3.org/2000/svg" class="uncross" width="{width}" height="{height}" viewBox="0 0 {width} {height}">
    <title>{content.title}, No. {question.seed}</title>
    {style}
    <rect class="uncross-paper" width="{width}" height="{height}"/>
    <text class="uncross-title" x="{left}" y="58">{content.title}</text>
    <text class="uncross-rules" x="{left}" y="88">{content.first_line}</text>
    <text class="uncross-rules" x="{left}" y="111">{content.second_line}</text>
    <g transform="translate({width - gutter - airship_width} 18)">{airship}</g>
    <text class="uncross-caption" x="{left + panel_size / 2}" y="{panel_top - 12}">THE FLIGHTS</text>
    <text class="uncross-caption" x="{right + panel_size / 2}" y="{panel_top - 12}">{content.map_caption}</text>
    <g class="uncross-tangle" transform="translate({left} {panel_top})">
    {tangle}</g>
    <g class="uncross-map" transform="translate({right} {panel_top})">
    {content.map}</g>
    <text class="uncross-footer" x="{width / 2}" y="{height - 19}">{question.foot()}</text>
    </svg>

    """
  document.xml()
}
