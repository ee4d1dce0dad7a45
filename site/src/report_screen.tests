import json
import test_tabs { BrowserTab, css, wait }
import ./helpers {
  answer_different, answer_same, copied_markdown, expect_ranked, failing, go_back_to, is_open,
  open_audit, open_pattern, open_saved, report_on, revisit, saved_text, totals,
}
import ./rules/audit { Audit, sample }
import ./rules/catalog { checks_for }
import ./rules/fixtures { all_same_but }
import ./rules/interview { Answers }
import ./rules/observation { Observation, Outcome }
import ./rules/pattern { Pattern }
import ./rules/reader { differences_in }
import ./sequences { expect_reproducible }
import ./titles {
  down_opens, down_opens_at_first, end_opens, enter_chooses, enter_opens, enter_opens_at_first,
  list_openings, space_opens, space_opens_at_first, typing_opens, up_opens_at_last,
}

with test_tabs

// A menu that Enter doesn't open, where Space also scrolls the page, and Down Arrow closes it
// instead of moving off the first item.
fn report_on_faulty_menu() -> BrowserTab {
  report_on(
    :action_menu,
    differences: [
      (enter_opens_at_first, "Nothing happens.", ""),
      (space_opens_at_first, "It does all that, but the page scrolls too.", ""),
      ("Down Arrow moves to the next item", "The menu closes.", "It's a <div>."),
    ],
    item_lines: "",
  )
}

test "the report counts the checks, and lists the differences with the most serious first" {
  tab = report_on_faulty_menu()
  expect totals(tab) == ["Same 13", "Different 3", "Untested 4", "Not answered 0"]
  expect tab.texts(css(".finding h3")) == [
    "1 Fails: Enter opens the list at its first item",
    "2 Fails: Down Arrow moves to the next item",
    "3 Fails: Space opens the list at its first item",
  ]

  expect tab.texts(css(".finding .badge")) == ["Essential", "Essential", "Important"]
  expect tab.texts(css(".actual"))
    == ["Nothing happens.", "The menu closes.", "It does all that, but the page scrolls too."]
  expect tab.texts(css("#difference-2 .note")) == ["It's a <div>."]
  expect tab.texts(css("#difference-2 kbd")) == ["Tab", "Space", "Down Arrow"]
  expect tab.texts(css("#difference-1 .consequences")) == ["Down Arrow does work here."]
  expect tab.count(css(".alert")) == 0
}

test "the checks that couldn't be reached are listed as untested, with their cause" {
  tab = report_on_faulty_menu()
  expect tab.texts(css(".untested li"))
    == [
      "Up Arrow moves to the previous item",
      "Down Arrow goes on through to the last item",
      "Enter runs the command",
      "Space runs the command",
    ].map(title => "{title}. Couldn't be reached, because of difference 2.")

  lines = tab.texts(css("tbody tr"))
  expect lines.size == 20 and lines[0] == "Tab moves to the control Essential Same"
  expect lines.has("Space runs the command Optional Untested")
}

test "each difference's steps give its expected result in the specimen, by hand or by replay" {
  tab = report_on_faulty_menu()
  wait(3s)
  expect tab.count(css(".trail kbd")) == 0
  for number in 1..=3 {
    expect_reproducible(tab, "#difference-{number}", sample(:action_menu).items)
  }

  tab.press_in("Replay difference 2 in the specimen", "enter")
  wait(3s)
  expect is_open(tab) and tab.texts(css(".item.has-focus")) == ["Duplicate"]
}

test "the report is copied and downloaded as the same Markdown" {
  tab = report_on_faulty_menu()
  tab.click("Copy as Markdown")
  tab.click("Download")
  markdown = try tab.copied()
  expect markdown.contains("13 same, 3 different, 4 untested, 0 not answered")
  expect markdown.contains("The steps use a sample name and sample items")
  expect tab.downloads().map(file => file.text()) == [markdown]
}

test "a report only says that there are no differences once every check is answered" {
  tab = open_pattern(:listbox, "/report")
  expect totals(tab) == ["Same 0", "Different 0", "Untested 0", "Not answered 11"]
  expect tab.has_text(css(".alert"), "isn't finished, with 11 checks still to answer")
  tab.click("Go on comparing")
  for _ in 0..11 { answer_same(tab) }
  tab.click("Read the report")
  expect tab.texts(css(".alert"))
    == ["There are none. The client's version did the same as the specimen on all 11 checks."]
  expect tab.count(css(".untested")) == 0
}

test "the table has every check of every pattern" {
  pattern = each(Pattern.all)
  tab = open_pattern(pattern, "/report")
  expect tab.texts(css("tbody tr > :first-child"))
    == checks_for(sample(pattern)).map(check => check.title())
}

test "the report says what the control is, and where to find it" {
  tab = open_pattern(:links, "/specimen?tab=labels")
  tab.type("The control's name", "Shop")
  tab.type("Where to find it", "The top bar")
  tab.click("Report")
  expect tab.texts(css("h1")) == ["Shop"] and tab.is_visible("Where: The top bar")
  expect tab.has_text(css(".identity"), "This “dropdown” is really: Set of links. Its items go to")
}

test "a selection list that won't open has three Essential differences, in the report alone" {
  tab = report_on(:select, differences: failing(list_openings))
  expect totals(tab) == ["Same 4", "Different 5", "Untested 12", "Not answered 0"]
  expect_ranked(tab, [
    (enter_opens, "Essential", true),
    (space_opens, "Essential", true),
    (down_opens, "Essential", true),
    (end_opens, "Optional", false),
    (typing_opens, "Optional", false),
  ])

  tab.click("Compare")
  for title in [enter_opens, space_opens, down_opens] {
    go_back_to(tab, title)
    expect tab.texts(css(".panel .badge")) == ["Important"]
  }
}

test "a key that opens the list but scrolls the page hasn't failed" {
  tab = report_on(:select, differences: [
    (enter_opens, "Nothing happens.", ""),
    (space_opens, "Nothing happens.", ""),
    (down_opens, "It does all that, but the page scrolls too.", ""),
  ])

  expect totals(tab) == ["Same 18", "Different 3", "Untested 0", "Not answered 0"]
  expect_ranked(
    tab,
    [enter_opens, space_opens, down_opens].map(title => (title, "Important", false)),
  )
}

test "the three keys are Essential though End opens the list, until one's answer is cleared" {
  tab = report_on(:select, differences: failing([
    enter_opens,
    space_opens,
    down_opens,
    enter_chooses,
  ]))
  expect totals(tab) == ["Same 17", "Different 4", "Untested 0", "Not answered 0"]
  expect_ranked(tab, [
    (enter_opens, "Essential", true),
    (space_opens, "Essential", true),
    (down_opens, "Essential", true),
    (enter_chooses, "Essential", false),
  ])

  revisit(tab, down_opens)
  tab.press_in("Clear this answer", "enter")
  tab.click("Report")
  expect_ranked(tab, [
    (enter_chooses, "Essential", false),
    (enter_opens, "Important", false),
    (space_opens, "Important", false),
  ])
}

// Each difference has this Actual and Note, in its card and in the Markdown.
fn expect_actuals_and_notes(tab: BrowserTab, differences: [(Text, Text?)]) {
  expect differences_in(copied_markdown(tab)).map(written => (written.actual, written.note))
    == differences
  expect tab.count(css(".finding")) == differences.size
  for i, (actual, note) in differences {
    var told: List<Text> = ["Actual", actual]
    if note is some(words) { told += ["Note", words] }
    expect tab.texts(css("#difference-{i + 1} .contrast > *"))[2..] == told
  }
}

test "each difference has its own result and note" {
  lost = "Focus disappears, or jumps to the top of the page."
  wrong = "The wrong thing is chosen, run or shown."
  tab = report_on(:select, differences: [
    (enter_chooses, lost, "The list is removed."),
    ("Space chooses the item", wrong, ""),
  ])

  expect_actuals_and_notes(tab, [(lost, "The list is removed."), (wrong, none)])
}

// The ways that each kind of answer can read, with a check that offers each. They're written out,
// so that two can't change places unnoticed.
table readings(outcome: Outcome) -> List<(Pattern, Text, Text)> {
  :same         => []
  :nothing      => [(:select, "Space chooses the item", "Nothing happens.")]
  :wrong_list   => [
    (:select, space_opens, "The list doesn't open."),
    (:select, "Down Arrow moves to the next item", "The list closes."),
    (:select, "Space chooses the item", "The list stays open."),
    (:action_menu, "Space runs the command", "The menu stays open."),
  ]
  :half_opens   => [
    (:select, space_opens, "The list opens, but no item has the focus."),
    (:action_menu, up_opens_at_last, "The menu opens, but no item has the focus."),
  ]
  :wrong_focus  => [(:select, "Space chooses the item", "Focus ends up somewhere else.")]
  :lost_focus   => [(:select, "Space chooses the item", "Focus disappears, or jumps to the top of the page.")]
  :wrong_result => [(:select, "Space chooses the item", "The wrong thing is chosen, run or shown.")]
  :also_scrolls => [(:select, "Space chooses the item", "It does all that, but the page scrolls too.")]
  :other        => [(:select, "Space chooses the item", "Something else happens.")]
}

test "every kind of answer is saved as itself, and reported as it was chosen, with its note" {
  set_time_limit(120s)
  outcome = each(Outcome.all.filter(outcome => outcome != :same))
  (pattern, title, result) = each(readings(outcome))
  note = each("", "It's a <div>, *not* a button.")
  var audit = Audit { answers: Answers.typical_of(pattern) }
  audit.observations[pattern] = all_same_but(sample(pattern), [])
  tab = open_audit(audit, "/compare")
  go_back_to(tab, title)
  answer_different(tab, result, note: note)
  seen = json.decode<Audit>(saved_text(tab)).seen(pattern)
  expect seen.values().filter(given => given.outcome != :same) == [Observation { outcome, note }]

  tab.click("Report")
  expect_actuals_and_notes(tab, [
    if note.is_empty() {
      (result, none)
    } else if outcome == :other {
      (note, none)
    } else {
      (result, note)
    },
  ])
}

const enter_accepts = "Enter accepts a suggestion after typing"

test "Enter is tried in a field that only suggests after typing" {
  tab = report_on(:autocomplete, differences: [
    (enter_accepts, "Nothing happens.", ""),
    (down_opens_at_first, "Nothing happens.", ""),
    (up_opens_at_last, "Nothing happens.", ""),
  ])

  lines = tab.texts(css("tbody tr"))
  expect lines.size == 19 and lines[6] == "{enter_accepts} Essential Different"
  expect totals(tab) == ["Same 9", "Different 3", "Untested 7", "Not answered 0"]
  written = differences_in(copied_markdown(tab))[0]
  expect written.steps == ["Press Tab.", "Type “c”.", "Press Down Arrow.", "Press Enter."]
  expect written.expected
    == "The field holds “Cherry”. The list closes. Focus moves to the text field."
}

// The build before that check saved this, with all 18 of its checks the same.
const older_autocomplete: Str = embed "rules/golden/older_autocomplete.json"

test "a field that was saved before it had that check keeps its answers" {
  tab = open_saved(older_autocomplete, "/report")
  expect totals(tab) == ["Same 18", "Different 0", "Untested 0", "Not answered 1"]
  expect tab.texts(css("tbody tr")).has("{enter_accepts} Essential Not answered")
}
