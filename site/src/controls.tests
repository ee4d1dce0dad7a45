import test_tabs { BoundingBox, css, open_tab }
import ./helpers { open_audit, switch_to }
import ./rules/audit { Audit }
import ./rules/interview { Answers }
import ./rules/pattern { Pattern }

with test_tabs

const department =
  "Department of Agriculture, Fisheries and Forestry (Northern Regional Directorate)"

fn is_within(inner: BoundingBox, outer: BoundingBox) -> Bool {
  outer.x <= inner.x
    and inner.x + inner.width <= outer.x + outer.width
    and outer.y <= inner.y
    and inner.y + inner.height <= outer.y + outer.height
}

test "all of a long chosen item shows in its chip, inside the specimen" {
  set_time_limit(120s)
  label = each(department, "W".repeat(80))
  audit = Audit {
    answers: Answers.typical_of(:multi_combobox),
    item_lines: "{label}\nBanana\nCherry",
  }

  tab = open_audit(audit, "/specimen")
  tab.resize(each(1280, 320), 800)
  tab.focus("Start here")
  for key in ["tab", "down", "enter", "escape"] { tab.press(key) }

  chip = css("#specimen-chosen span")
  expect tab.texts(chip) == [label]
  expect is_within(tab.bounding_box(chip), tab.bounding_box(css("#specimen .control")))
  expect not tab.overflows_horizontally(chip) and not tab.overflows_horizontally(css("html"))
}

// A field scrolls its own text, as the browser's always do, and a mark holds only an icon.
const places_for_text = "html, #specimen, #specimen :not(input, .mark)"

test "no long name or item is wider than its place in any specimen, whether it's shown, chosen or run" {
  set_time_limit(300s)
  tab = open_tab("/specimen?tab=labels")
  tab.resize(each(1280, 320), 800)
  label = "{department} {"W".repeat(80)}"
  item_lines = ["A", "B", "C"].map(initial => "{initial} {label}").join("\n")
  for pattern in Pattern.all {
    switch_to(tab, pattern, name: label, item_lines: item_lines)
    tab.focus("Start here")
    keys: List<Text> = match (pattern.family, pattern.effect) {
      (:disclosure, :goes) => ["tab", "enter", "tab", "enter"]
      (:disclosure, _) => ["tab", "enter", "tab", "space"]
      (:listbox, _) => ["tab", "down", "space"]
      else => ["tab", "down", "down", "enter"]
    }

    for key in keys {
      tab.press(key)
      expect not tab.overflows_horizontally(css(places_for_text))
    }
  }
}
