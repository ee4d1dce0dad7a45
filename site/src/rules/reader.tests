// Reads a report's Markdown as the client would. It shares no code with what writes it.
import ./keys { Key }

// One difference, as it shows once the Markdown has been rendered.
pub data Written {
  heading: Text,
  setup: Text,
  steps: List<Text>,
  // The unnumbered line under each of the steps, if it has one.
  asides: List<Text?>,
  expected: Text,
  actual: Text,
  note: Text?,
  // Its label and its words.
  workaround: (Text, Text)?,
  is_after_workaround: Bool,
}

pub fn differences_in(markdown: Str) -> List<Written> {
  blocks = markdown.trim().split_text("\n\n").list()
  var found = List<Written>()
  for i, block in blocks {
    heading = block.strip_prefix("### {found.size + 1}. Fails: ") else continue
    lines = numbered_items(blocks[i + 1])
    expected = blocks[i + 2].strip_prefix("**Expected:** ") else panic("no expected result")
    actual = blocks[i + 3].strip_prefix("**Actual:** ") else panic("no actual result")
    note = blocks.get(i + 4)?.strip_prefix("**Note:** ").map(line => rendered(line))
    workaround = workaround_in(blocks.get(if note is none { i + 4 } else { i + 5 }) else "")
    unmarked = heading.strip_suffix(", after a workaround")
    found.push(Written {
      heading: rendered(unmarked else heading),
      setup: lines[0].0,
      steps: lines[1..].map(line => line.0),
      asides: lines[1..].map(line => line.1),
      expected: rendered(expected),
      actual: rendered(actual),
      note,
      workaround,
      is_after_workaround: unmarked is not none,
    })
  }

  found
}

// Each check under "Accepted": its title, and then the label and the words of each paragraph.
pub fn accepted_in(markdown: Str) -> List<List<Text>> {
  (_, some(rest)) = markdown.cut_text("\n\n## Accepted\n\n") else return []
  var found = List<List<Text>>()
  for block in rest.cut_text("\n\n## ").0.trim().split_text("\n\n") {
    if block.strip_prefix("### ") is some(title) {
      found.push([rendered(title)])
    } else {
      (label, some(words)) = block[2..].cut_text(":** ") else panic("no label: {block}")
      found[found.size - 1] += [copy label, rendered(words)]
    }
  }

  found
}

fn workaround_in(block: Str) -> (Text, Text)? {
  if not block.starts_with("**Workaround") { return none }
  (label, words) = block[2..].cut_text(":** ")
  (copy label, rendered(try words))
}

// The entries of the list under a heading. There are none if the report has no such heading.
pub fn listed_under(markdown: Str, heading: Str) -> List<Text> {
  (_, some(rest)) = markdown.cut_text("\n\n## {heading}\n\n") else return []
  rest.cut_text("\n\n").0
    .lines()
    .map(line => rendered(line.strip_prefix("- ") else panic("not a list: {line}")))
}

// Each item of one numbered list, with the one line that may be nested in it.
fn numbered_items(block: Str) -> List<(Text, Text?)> {
  var items = List<(Text, Text?)>()
  for line in block.lines() {
    if line.strip_prefix("    - ") is some(nested) {
      expect items.size > 1 and items[items.size - 1].1 is none
      items[items.size - 1].1 = rendered(nested)
    } else {
      item = line.strip_prefix("{items.size + 1}. ") else panic("a misnumbered step: {line}")
      items.push((rendered(item), none))
    }
  }

  items
}

// What a Markdown reader shows for a line. Markup that isn't escaped would change or hide its
// words.
pub fn rendered(line: Str) -> Text {
  var shown = "", is_escaped = false
  for character in line.chars {
    if not is_escaped and character == '\\' {
      is_escaped = true
      continue
    }

    expect is_escaped or not "`*_[]<>&#~\n\r".contains("{character}")
    shown.push_char(character)
    is_escaped = false
  }

  expect not is_escaped
  shown
}

pub fn between(text: Str, before: Str, after: Str) -> Str? {
  (try text.strip_prefix(before)).strip_suffix(after)
}

// The keys that someone would press for a step, such as "Press Tab 2 times." or "Type “b”."
pub fn keys_in(step: Str) -> List<Key> {
  if between(step, "Type “", "”.") is some(text) {
    var letters = List<Key>()
    for letter in text.chars { letters.push(:letter("{letter}")) }
    return letters
  }

  if between(step, "Press ", " times.")?.cut_last(' ') is some((name, some(count))) {
    return List.filled(count.to_int() else panic("no count: {step}"), key_named(name))
  }

  [key_named(between(step, "Press ", ".") else panic("an unknown step: {step}"))]
}

fn key_named(name: Str) -> Key {
  match name {
    "Tab" => :tab
    "Shift+Tab" => :shift_tab
    "Enter" => :enter
    "Space" => :space
    "Escape" => :escape
    "Up Arrow" => :up
    "Down Arrow" => :down
    "Home" => :home
    "End" => :end
    else => panic("an unknown key: {name}")
  }
}

// The sentences of an expected result, if no label has a full stop and a space in it.
pub fn sentences_in(expected: Str) -> List<Text> {
  expected.replace(". ", ".\n").lines().map(line => copy line)
}
