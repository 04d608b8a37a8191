// Reads a page's style sheets back.
import html

// Each selector in a page's style sheets, with what it sets.
pub fn style_rules(svg: Str) -> List<(Text, Text)> {
  tokens = html.tokens(svg)
  var rules = List<(Text, Text)>()
  for i, token in tokens {
    if token is :start(tag) and tag.name == "style" and tokens[i + 1] is :text(sheet) {
      for rule in sheet.trim().trim_suffix("}").split('}') {
        (selectors, some(body)) = rule.cut('\{') else panic("a rule has no body")
        for selector in selectors.split(',') { rules.push((selector.trim(), body.trim())) }
      }
    }
  }

  rules
}

// What the page's style sheet sets for a shape, by the last rule that names one of its classes.
pub fn style_of(svg: Str, tag: html.Tag, property: Str) -> Text? {
  classes = (tag.get("class") else "").words().map(class => ".uncross .{class}")
  var found: Text? = none
  for (selector, body) in style_rules(svg) {
    if not classes.has(selector) { continue }
    for setting in body.split(';') {
      if setting.trim().strip_prefix("{property}: ") is some(value) { found = value }
    }
  }

  found
}

// How far a shape's outline spreads to each side.
pub fn half_stroke(svg: Str, tag: html.Tag) -> F64 {
  (style_of(svg, tag, "stroke-width")?.to_float() else panic("a stroke has no width")) / 2.0
}
