import test_tabs { BoundingBox, css }
import ./helpers { open_audit }
import ./rules/audit { Audit }
import ./rules/interview { Answers }

with test_tabs

const department =
  "Department of Agriculture, Fisheries and Forestry (Northern Regional Directorate)"

fn is_inside(inner: BoundingBox, outer: BoundingBox) -> Bool {
  outer.x <= inner.x
    and inner.x + inner.width <= outer.x + outer.width
    and outer.y <= inner.y
    and inner.y + inner.height <= outer.y + outer.height
}

test "all of a long chosen item shows in its chip, inside the specimen" {
  set_time_limit(120s)
  label = each(department, "W".repeat(80))
  audit = Audit {
    answers: Answers.typical_of(:multi_combobox),
    item_lines: "{label}\nBanana\nCherry",
  }

  tab = open_audit(audit, "/specimen")
  tab.resize(each(1280, 320), 800)
  tab.focus("Start here")
  for key in ["tab", "down", "enter", "escape"] { tab.press(key) }

  chip = css("#specimen-chosen span")
  expect tab.texts(chip) == [label]
  expect is_inside(tab.bounding_box(chip), tab.bounding_box(css("#specimen .control")))
  expect not tab.overflows_horizontally(chip) and not tab.overflows_horizontally(css("html"))
}
