// These follow the page's own words, as a person would. They read each check's steps off the
// screen, press those keys in the live specimen, and hold it to every sentence of the expected
// result.
import test_tabs { BrowserTab, css, open_tab }
import ./helpers {
  answer_different, answer_same, chosen_items, focus_of, is_open, open_audit, shown_items,
  switch_to, the_control, use_chromium,
}
import ./rules/audit { Audit, sample }
import ./rules/interview { Answers }
import ./rules/pattern { Pattern }

with test_tabs

fn between(text: Str, before: Str, after: Str) -> Str? {
  (try text.strip_prefix(before)).strip_suffix(after)
}

fn take_step(tab: BrowserTab, step: Str) {
  if between(step, "Type “", "”.") is some(letter) { return tab.press(letter) }
  words = step.words().list()
  times = if step.ends_with(" times") {
    words[words.size - 2].to_int() else panic("no count")
  } else {
    1
  }

  for _ in 0..times { tab.press(words[1].lower_ascii()) }
}

fn place_named(name: Str) -> Text {
  match name {
    "whatever comes before the control" => "before"
    "whatever comes after the control" => "after"
    "the button" | "the text field" | "the control" => "control"
    else => between(name, "“", "”") else panic("an unknown place: {name}")
  }
}

fn is_true(tab: BrowserTab, sentence: Str, items: [Text]) -> Bool {
  if (between(sentence, "Focus moves to ", ".") else between(sentence, "Focus stays on ", "."))
      is some(place) {
    return focus_of(tab) == place_named(place)
  }

  if between(sentence, "The field holds “", "”.") is some(text) {
    return tab.value(css(the_control)) == text
  }

  if between(sentence, "The page for ", " opens.") is some(item) {
    return tab.is_visible("Went to {item}")
  }

  if sentence.strip_suffix(" runs.") is some(item) { return tab.is_visible("Ran {item}") }
  if between(sentence, "It suggests “", "”.") is some(list) {
    return shown_items(tab).join("”, “") == list.replace("” and “", "”, “")
  }

  if sentence.cut_text("” is ") is (item, some(how)) {
    chosen = chosen_items(tab, items).map(label => "“{label}")
    return if how.starts_with("no longer") { chosen.is_empty() } else { chosen == ["{item}"] }
  }

  match sentence.replace("The menu", "The list") {
    "The list opens." | "The list stays open." => is_open(tab)
    "The list closes." => not is_open(tab)
    "The field is empty." => tab.value(css(the_control)).is_empty()
    "Nothing is chosen." =>
      chosen_items(tab, items).is_empty() and not tab.has_text(css("#specimen"), "Ran ")
    else => panic("an unknown sentence: {sentence}")
  }
}

// `within` selects the part of the page that has one sequence and its expected result.
pub fn expect_reproducible(tab: BrowserTab, within: Str, items: [Text]) {
  steps = tab.texts(css("{within} .steps li"))
  sentences = tab.texts(css("{within} .expected span"))
  expect steps[0].starts_with("Start afresh") and not sentences.is_empty()
  tab.press_in("Start here", "enter")
  for step in steps[1..] { take_step(tab, step) }
  for sentence in sentences { expect is_true(tab, sentence, items) }
}

// Goes through the whole comparison, and says that the checks at `failing` went wrong.
fn go_through_checks(tab: BrowserTab, items: [Text], failing: [Int] = []) {
  var asked = 0
  while tab.count(css(".finished")) == 0 {
    expect_reproducible(tab, ".panel", items)
    if failing.has(asked) {
      answer_different(tab, "Something else happens.")
    } else {
      answer_same(tab)
    }

    asked += 1
  }

  expect asked >= 8
}

test "in Chromium, every check's steps give its expected result" {
  set_time_limit(600s)
  tab = open_tab("/compare")
  use_chromium(tab)
  for pattern in Pattern.all {
    switch_to(tab, pattern)
    go_through_checks(tab, sample(pattern).items)
  }
}

test "so do steps that go round failures, with awkward labels" {
  set_time_limit(120s)
  items: List<Text> = each(["Yes", "no"], ["1 day", "1 week", "東京", "<Other> & more", "Zoë"])
  audit = Audit { answers: Answers.typical_of(each(Pattern.all)), item_lines: items.join("\n") }
  tab = open_audit(audit, "/compare")
  go_through_checks(tab, items, failing: [3, 4, 9])
}
