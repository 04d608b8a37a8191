// Rule 12: a page that's pasted into an HTML book changes nothing outside itself.
import ./edition
import ./pages { both_pages }
import ./panels { tags_of }
import ./styles { style_rules }

// Both pages of an ungraded puzzle, and both of a graded one.
fn each_kind_of_page(seed: u64) -> List<Text> {
  both_pages(edition.of(seed, 5)) + both_pages(edition.of(seed, 6, :easy))
}

test "every style rule picks only what's inside a page" (seed: u64) {
  set_time_limit(120s)

  // No. 1415 once restyled a book's captions.
  for svg in each_kind_of_page(seed) + both_pages(edition.of(1415, 6, :hard)) {
    root = tags_of(svg)[0].get("class") else "no class"
    expect not style_rules(svg).is_empty()
    for (selector, _) in style_rules(svg) {
      // With just names and spaces after the root, it can't step out to a sibling or a parent.
      expect selector.starts_with(".{root} ")
      expect selector.bytes.all(c => c is 'a'..='z' | '-' | '.' | ' ')
    }
  }
}

// An id belongs to the whole book, and would take over its links and references to that name.
test "a page only draws, and has no id or class that a book might use" (seed: u64) {
  set_time_limit(120s)
  for svg in each_kind_of_page(seed) {
    for tag in tags_of(svg) {
      expect tag.name is "svg" | "title" | "style" | "g" | "rect" | "circle" | "line" | "path"
        | "text"
      expect tag.get("id") is none
      expect (tag.get("class") else "").words().all(class => class.starts_with("uncross"))
    }
  }
}

// The style rules of `sheets` that could pick something on a page, in order.
fn rules_that_reach(svg: Str, sheets: Str) -> List<(Text, Text)> {
  var used = Set<Text>()
  for tag in tags_of(svg) {
    used.add(tag.name)
    for class in (tag.get("class") else "").words() { used.add(".{class}") }
  }

  style_rules(sheets).filter(((selector, _)) => selector.words().all(part => used.has(part)))
}

test "another page in the book only repeats a page's own rules" (first: u64, second: u64) {
  set_time_limit(120s)
  for svg in each_kind_of_page(first) {
    own = rules_that_reach(svg, svg)
    for other in each_kind_of_page(second) {
      // The numbers' rules come last, and only a graded page has them.
      theirs = rules_that_reach(svg, other)
      expect theirs == own.first_items(theirs.size)
    }
  }
}
