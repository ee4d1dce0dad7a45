import ./catalog { checks_for }
import ./fixtures { fruit }
import ./pattern { Pattern }

fn titled(pattern: Pattern, title: Str) -> Check {
  checks_for(fruit(pattern)).first_where(check => check.title() == title)
    else panic("no such check")
}

fn expects(pattern: Pattern, title: Str) -> Text {
  expected(fruit(pattern), titled(pattern, title)).join(" ")
}

test expects {
  :action_menu, "Enter runs the command"                  => "“Banana” runs. The menu closes. Focus moves to the button."
  :checkbox_menu, "Space chooses the item"                => "“Banana” is checked. The menu stays open. Focus stays on “Banana”."
  :select, "Escape closes the list without choosing"      => "“Apple” is still selected. The list closes. Focus moves to the control."
  :listbox, "End moves to the last item"                  => "“blueberry” is selected. Focus moves to “blueberry”."
  :multi_listbox, "Space takes the choice back"           => "“Banana” is no longer selected. Focus stays on “Banana”."
  :links, "Enter goes to the item's page"                 => "The page for “Banana” opens."
  :autocomplete, "Typing “c” suggests the matching items" => "The field holds “c”. The list opens. It suggests “Cherry”. Focus stays on the text field."
  :autocomplete, "Escape clears the field"                => "The field is empty. Focus stays on the text field."
}

test "the setup says what has to be chosen at the start" {
  expect setup(fruit(:links)) == "Start afresh and put the focus just before “Fruit”."
  expect setup(fruit(:select)).starts_with("Start afresh, with “Apple” selected, and")
  expect setup(fruit(:checkboxes)).starts_with("Start afresh, with nothing checked, and")
}

test "a repeated key says how many times" {
  expect instruction(titled(:links, "Tab goes on through to the last item")) == "Press Tab 2 times."
}

test "checks that begin in different states have different headings" {
  control = fruit(each(Pattern.all))
  states = Set.of(checks_for(control).map(check => check.from))
  var headings = Set<Text>()
  for state in states { headings.add(situation(control, state)) }
  expect headings.size == states.size
}

test "what's offered as a difference is never what was expected" {
  control = fruit(each(Pattern.all))
  for check in checks_for(control) {
    for outcome in offered_outcomes(control, check) {
      expect not expected(control, check).has(actual(control, check, outcome))
    }
  }

  expect not offered_outcomes(fruit(:select), titled(:select, "Down Arrow stops at the last item"))
    .has(:nothing)
}

test "a list can only half open where a key should open it at an item" {
  control = fruit(each(Pattern.all))
  (first, last) = ("opens the list at its first item", "opens the list at its last item")
  titles: List<Text> = match control.pattern.family {
    :menu => ["Enter {first}", "Space {first}", "Down Arrow {first}", "Up Arrow {last}"]
    :combobox => ["Down Arrow {first}", "Up Arrow {last}"]
    :select => [
      "Enter opens the list",
      "Space opens the list",
      "Down Arrow opens the list",
      "End {last}",
      "Typing “c” opens the list at a matching item",
      "Down Arrow reopens the list at the chosen item",
    ]
    :disclosure | :listbox => []
  }

  offering = checks_for(control).filter(check => offered_outcomes(control, check).has(:half_opens))
  expect offering.map(check => check.title()) == titles
}

expect listed([]) == "" and listed(["a"]) == "a" and listed(["a", "b", "c"]) == "a, b and c"
