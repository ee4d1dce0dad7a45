import ./fixtures { fruit }
import ./pattern { Pattern }
import ./wording

const written_checks: Str = embed "golden/checks.txt"

fn titles(pattern: Pattern, items: List<Text>) -> List<Text> {
  checks_for(Control { pattern, name: "Any", items }).map(check => check.title())
}

fn described(control: Control, check: Check) -> Text {
  situation = wording.situation(control, check.from)
  expected = wording.expected(control, check).join(" ")
  "{check.need.label} | {check.title()} | {situation} | {expected}"
}

test "every pattern has just the checks that are written out for it, as important as they say" {
  control = fruit(each(Pattern.all))
  (_, some(section)) = written_checks.cut_text("# {control.pattern.title}\n")
    else panic("golden/checks.txt has every pattern")

  expect checks_for(control).map(check => described(control, check)).join("\n")
    == section.cut_text("\n\n").0.trim()
}

test "a set of links has these checks" {
  expect titles(:links, ["Pricing", "About", "Jobs"]) == [
    "Tab moves to the control",
    "Tab moves on past the control",
    "Shift+Tab comes back to the control",
    "Shift+Tab moves back out of the control",
    "Enter opens the list",
    "Space opens the list",
    "Enter closes the list",
    "Tab moves into the list",
    "Tab moves to the next item",
    "Shift+Tab moves to the previous item",
    "Tab goes on through to the last item",
    "Enter goes to the item's page",
    "Escape closes the list",
    "Tab leaves the open list",
  ]
}

test "no two checks of a control have the same id" {
  checks = checks_for(fruit(each(Pattern.all)))
  expect Set.of(checks.map(check => check.id())).size == checks.size
}

test "nor do they with any other labels" (pattern: Pattern, items: List<Text>) {
  checks = checks_for(Control { pattern, name: "Any", items: items + each(["a", "b"], ["+", "-"]) })
  expect Set.of(checks.map(check => check.id())).size == checks.size
}

test "the letter to type is one that only typing would get to" {
  jumps = "jumps to a matching item"
  expect titles(:listbox, ["Ash", "Birch", "Beech", "Elm"]).has("Typing “e” {jumps}")
  expect titles(:listbox, ["Ash", "Birch", "Alder"]).has("Typing “b” {jumps}")
  expect not titles(:listbox, ["Ash", "Alder"]).any(title => title.contains(jumps))
}

test "a field is still typed in when all its items begin alike" {
  expect titles(:autocomplete, ["Ash", "Alder"]).has("Typing “a” suggests the matching items")
}

test "a field is typed in even if its items' capital has no small letter of its own" {
  expect titles(:autocomplete, ["İzmir", "İstanbul"]).has("Typing “İ” suggests the matching items")
  expect titles(:listbox, ["Ankara", "İzmir"]).has("Typing “İ” jumps to a matching item")
}

test "the key for an item's initial finds that item, in every alphabet" {
  for code in 0..0x1f000 {
    label = "{Char.of(code) else continue}x"
    letter = initial_of(label) else continue
    expect Control { pattern: :listbox, name: "Any", items: ["", label] }.matches(1, letter)
  }
}
