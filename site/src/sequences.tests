// These follow the page's own words, as a person would. They read each check's steps off the
// screen or out of the Markdown, press those keys in the live specimen, and hold it to every
// sentence of the expected result.
import test_tabs { BrowserTab, css, open_tab }
import ./helpers {
  answer_different, answer_same, chosen_items, focus_of, is_open, name_in_tests, open_audit,
  shown_items, switch_to, the_control, use_chromium,
}
import ./rules/audit { Audit, sample }
import ./rules/fixtures { differing_everywhere }
import ./rules/interview { Answers }
import ./rules/pattern { Pattern }
import ./rules/reader { between, differences_in, keys_in, sentences_in }

with test_tabs

fn take_step(tab: BrowserTab, step: Str) {
  for key in keys_in(step) { tab.press(name_in_tests(key)) }
}

fn place_named(name: Str) -> Text {
  match name {
    "whatever comes before the control" => "before"
    "whatever comes after the control" => "after"
    "the button" | "the text field" | "the control" => "control"
    else => between(name, "“", "”") else panic("an unknown place: {name}")
  }
}

fn is_true(tab: BrowserTab, sentence: Str, items: [Text]) -> Bool {
  if (between(sentence, "Focus moves to ", ".") else between(sentence, "Focus stays on ", "."))
      is some(place) {
    return focus_of(tab) == place_named(place)
  }

  if between(sentence, "The field holds “", "”.") is some(text) {
    return tab.value(css(the_control)) == text
  }

  if between(sentence, "The page for ", " opens.") is some(item) {
    return tab.is_visible("Went to {item}")
  }

  if sentence.strip_suffix(" runs.") is some(item) { return tab.is_visible("Ran {item}") }
  if between(sentence, "It suggests “", "”.") is some(list) {
    return shown_items(tab).join("”, “") == list.replace("” and “", "”, “")
  }

  if sentence.cut_text("” is ") is (item, some(how)) {
    chosen = chosen_items(tab, items).map(label => "“{label}")
    return if how.starts_with("no longer") { chosen.is_empty() } else { chosen == ["{item}"] }
  }

  match sentence.replace("The menu", "The list") {
    "The list opens." | "The list stays open." => is_open(tab)
    "The list closes." => not is_open(tab)
    "The field is empty." => tab.value(css(the_control)).is_empty()
    "Nothing is chosen." =>
      chosen_items(tab, items).is_empty() and not tab.has_text(css("#specimen"), "Ran ")
    else => panic("an unknown sentence: {sentence}")
  }
}

fn perform(tab: BrowserTab, setup: Str, steps: [Text], sentences: [Text], items: [Text]) {
  expect setup.starts_with("Start afresh") and not sentences.is_empty()
  tab.press_in("Start here", "enter")
  for step in steps { take_step(tab, step) }
  for sentence in sentences { expect is_true(tab, sentence, items) }
}

// `within` selects the part of the page that has one sequence and its expected result.
pub fn expect_reproducible(tab: BrowserTab, within: Str, items: [Text]) {
  lines = tab.texts(css("{within} .steps li"))

  // On the screen, a step that ends in a key's picture has no full stop.
  steps = lines[1..].map(line => "{line.strip_suffix(".") else line}.")
  perform(tab, lines[0], steps, tab.texts(css("{within} .expected span")), items)
}

// Goes through the whole comparison, and says that the checks at `failing` went wrong.
fn go_through_checks(tab: BrowserTab, items: [Text], failing: [Int] = []) {
  var asked = 0
  while tab.count(css(".finished")) == 0 {
    expect_reproducible(tab, ".panel", items)
    if failing.has(asked) {
      answer_different(tab, "Something else happens.")
    } else {
      answer_same(tab)
    }

    asked += 1
  }

  expect asked >= 8
}

test "in Chromium, every check's steps give its expected result" {
  set_time_limit(600s)
  tab = open_tab("/compare")
  use_chromium(tab)
  for pattern in Pattern.all {
    switch_to(tab, pattern)
    go_through_checks(tab, sample(pattern).items)
  }
}

test "so do steps that go round failures, with awkward labels" {
  set_time_limit(120s)
  items: List<Text> = each(["Yes", "no"], ["1 day", "1 week", "東京", "<Other> & more", "Zoë"])
  audit = Audit { answers: Answers.typical_of(each(Pattern.all)), item_lines: items.join("\n") }
  tab = open_audit(audit, "/compare")
  go_through_checks(tab, items, failing: [3, 4, 9])
}

test "a text field is typed in, though its items have no capitals or begin with a sign" {
  set_time_limit(120s)
  (items, typed): (List<Text>, Text) = each(
    (["חיפה", "אילת"], "ח"),
    (["東京", "大阪"], "東"),
    (["$5", "$10"], "$"),
    (["किला", "नदी"], "कि"),
  )

  audit = Audit { answers: Answers.typical_of(:autocomplete), item_lines: items.join("\n") }
  tab = open_audit(audit, "/compare")
  expect tab.texts(css(".all-checks .title")).has("Typing “{typed}” suggests the matching items")
  go_through_checks(tab, items)
}

test "every step that types a letter gives its result, however the keyboard makes that letter" {
  set_time_limit(120s)
  pattern = each(Pattern.all.filter(pattern => pattern.family is :menu | :select | :listbox))
  items: List<Text> = ["One", "Two", each("Łódź", "Århus", "Ґанок")]
  tab = open_audit(differing_everywhere(pattern, items), "/report")
  tab.click("Copy as Markdown")
  typing = differences_in(try tab.copied()).filter(written => written.heading.starts_with("Typing"))
  expect not typing.is_empty()
  for written in typing {
    for held in ["alt+", "ctrl+alt+"] {
      tab.press_in("Start here", "enter")
      for key in written.steps.flat_map(step => keys_in(step)) {
        tab.press(if key is :letter(letter) { held + letter } else { name_in_tests(key) })
      }

      for sentence in sentences_in(written.expected) { expect is_true(tab, sentence, items) }
    }
  }
}

test "the steps in the Markdown that's copied give their expected results in the live specimen" {
  set_time_limit(120s)
  items: List<Text> = ["*New*", "[Old]", "a_b_c", "<Other> & more", "Zoë #1"]
  tab = open_audit(differing_everywhere(each(Pattern.all), items), "/report")
  tab.click("Copy as Markdown")
  differences = differences_in(try tab.copied())
  expect differences.size == tab.count(css("tbody tr"))
  for written in differences {
    perform(tab, written.setup, written.steps, sentences_in(written.expected), items)
  }
}
