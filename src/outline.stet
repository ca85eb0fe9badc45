// Splits a plan into its `key: value` lines, and puts each indented line under its heading.
import unicode
import ./phrases

pub data Mistake { line: Int?, message: Text }

pub data Line { number: Int, key: Text, value: Text }
pub data Section { heading: Line, details: List<Line> }

pub fn sections(text: Str) -> List<Section> {
  var found = List<Section>()
  for index, raw in text.trim_prefix("\u{feff}").lines() {
    content = unicode.trim(raw)
    check_characters(index + 1, content)
    if content.is_empty() or content.starts_with("#") { continue }
    line = read_line(index + 1, content)
    is_indented = not raw.starts_with(content)
    if not is_indented {
      found.push(Section { heading: line, details: [] })
    } else if found.is_empty() {
      fail line.mistake("this line is indented, but there's no heading above it")
    } else {
      found[found.size - 1].details.push(line)
    }
  }

  found
}

// The plan may come from the other parent, and its names are printed to a terminal. Comments are
// checked too, since an editor may show one of these characters as the start of a new line.
fn check_characters(number: Int, content: Str) {
  if content.chars.any(char => char != '\t' and char.is_unsafe_to_print()) {
    fail Mistake { line: number, message: "this line has a control character in it" }
  }
}

fn read_line(number: Int, content: Str) -> Line {
  spaced = content.replace("\t", " ")
  (key, some(value)) = spaced.cut(':')
    else fail Mistake { line: number, message: "expected a colon, as in \"clause: Weekends\"" }
  line = Line { number, key: phrases.key(key), value: unicode.trim(value) }
  if line.key.is_empty() or line.value.is_empty() {
    fail line.mistake("expected something on each side of the colon")
  }

  line
}

pub fn Line.mistake(self, message: Str) -> Mistake { Mistake { line: @number, message } }

// Reads the value as a phrase, and blames this line if it isn't one.
pub fn Line.parse<T>(self, parser: fn(Str) -> T fails phrases.BadPhrase) -> T {
  parser(@value) catch e { fail @mistake(e.message) }
}

pub fn Line.check_key(self, allowed: [Str]) {
  if not allowed.has(@key) {
    fail @mistake("\"{@key}\" doesn't belong here: expected one of {allowed.join(", ")}")
  }
}

pub fn Section.check_details(self, allowed: [Str]) {
  for line in @details {
    if allowed.is_empty() {
      fail line.mistake("nothing can be indented under \"{@heading.key}\"")
    }

    line.check_key(allowed)
  }
}

pub fn Section.lines(self, key: Str) -> List<Line> { @details.filter(line => line.key == key) }

pub fn Section.required_lines(self, key: Str) -> List<Line> {
  found = @lines(key)
  if found.is_empty() {
    fail @heading.mistake("this {@heading.key} needs a \"{key}:\" line")
  }

  found
}
