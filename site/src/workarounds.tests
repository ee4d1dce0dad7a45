// Whole audits that go on past a failure, as they're read on the screen and in the Markdown.
import test_tabs { BrowserTab, css, wait }
import ./helpers {
  accept, answer_different, answer_same, copied_markdown, expect_counts, expect_no_word_of,
  expect_ranked, failing, finish, give_workaround, is_open, open_example, report_on, revisit,
}
import ./rules/reader { accepted_in, differences_in, listed_under }
import ./titles {
  down_wraps, enter_chooses, enter_opens, enter_opens_at_first, escape_closes, home_moves,
  list_openings, menu_openings, space_opens, space_opens_at_first, up_opens_at_last,
}

with test_tabs

const nothing = "Nothing happens."
const menu_half_opens = "The menu opens, but no item has the focus."
const workaround_words: List<Str> = ["workaround", "version only"]

// The report says that so many results needed a workaround, and marks as many in each form.
fn expect_needed(tab: BrowserTab, count: Int) {
  notices: List<Text> = match count {
    0 => []
    1 => ["1 result needed a workaround."]
    else => ["{count} results needed a workaround."]
  }

  markdown = copied_markdown(tab)
  expect tab.texts(css(".counts > p")) == notices
  expect markdown.lines()
      .filter_map(line => line.cut_text(" not answered. ").1)
      .map(rest => copy rest)
    == notices

  mark = ", after a workaround"
  lines = tab.texts(css("tbody tr")).filter(line => line.ends_with(mark))
  alike = listed_under(markdown, "Same").filter(line => line.ends_with(mark))
  marks = differences_in(markdown).map(written => written.is_after_workaround)
  expect lines.size == count and alike.size + marks.count(is_marked => is_marked) == count
  expect tab.texts(css(".finding h3")).map(heading => heading.ends_with(mark)) == marks
  for i, line in lines.filter(text => text.ends_with("Same{mark}")) {
    expect line.starts_with(alike[i].replace(mark, ""))
  }
}

// The difference ends with its own workaround.
fn expect_own(tab: BrowserTab, number: Int, label: Text, words: Text) {
  told = tab.texts(css("#difference-{number} .contrast > *"))
  expect told[told.size - 2..] == [label, words]
  expect differences_in(copied_markdown(tab))[number - 1].workaround == some((label, words))
}

// A step's key, and the line under it.
data ShownStep { key: Text, aside: Text? }

fn plain(key: Str) -> ShownStep { ShownStep { key, aside: none } }

fn past(key: Str, difference: Int, workaround: Str) -> ShownStep {
  ShownStep { key, aside: "In the client's version only (difference {difference}): {workaround}" }
}

fn expect_steps(tab: BrowserTab, number: Int, title: Str, steps: [ShownStep]) {
  card = "#difference-{number}"
  written = differences_in(copied_markdown(tab))[number - 1]
  expect written.heading.starts_with("{title} (")
  expect written.steps == steps.map(step => "Press {step.key}.")
  expect written.asides == steps.map(step => step.aside)
  expect tab.texts(css("{card} kbd")) == steps.map(step => step.key)
  expect tab.count(css("{card} .steps li")) == steps.size + 1
  for i, step in steps {
    expect tab.texts(css("{card} .steps li:nth-child({i + 2}) .aside")).first() == step.aside
  }
}

fn half_opening_menu() -> BrowserTab {
  tab = report_on(:action_menu, differences: failing(menu_openings, result: menu_half_opens))
  expect_counts(tab, same: 4, different: 4, untested: 12)
  give_workaround(tab, enter_opens_at_first, "Press Tab.")
  expect_counts(tab, same: 4, different: 4, unanswered: 12)
  expect_needed(tab, 0)
  finish(tab, failure: escape_closes)
  tab.reload()
  tab
}

fn expect_way_in_by_enter(tab: BrowserTab) {
  expect_counts(tab, same: 15, different: 5)
  expect_needed(tab, 12)
  expect_own(tab, 1, "Workaround", "Press Tab.")
  expect tab.texts(css("#difference-1 h3")) == ["1 Fails: {enter_opens_at_first}"]
  expect tab.texts(css("#difference-3 h3")) == ["3 Fails: {escape_closes}, after a workaround"]
  expect_steps(tab, 1, enter_opens_at_first, [plain("Tab"), plain("Enter")])
  steps = [plain("Tab"), past("Enter", 1, "Press Tab."), plain("Escape")]
  expect_steps(tab, 3, escape_closes, steps)
}

test "a menu that half opens is tested past its workaround, which Replay leaves out" {
  tab = half_opening_menu()
  expect_way_in_by_enter(tab)
  tab.press_in("Replay difference 3 in the specimen", "enter")
  wait(3s)
  expect tab.texts(css(".trail kbd")) == ["Tab", "Enter", "Escape"]
  expect not is_open(tab) and tab.count(css("#specimen-control.has-focus")) == 1

  revisit(tab, escape_closes)
  expect tab.count(css(".aside")) == 1
  expect tab.texts(css(".steps li:nth-child(3) .aside"))
    == ["In the client's version only: Press Tab."]
}

test "of two keys with the same workaround, the steps take the earlier" {
  tab = half_opening_menu()
  before = copied_markdown(tab)
  give_workaround(tab, space_opens_at_first, "Press Tab.")
  expect_way_in_by_enter(tab)
  give_workaround(tab, space_opens_at_first, "")
  expect copied_markdown(tab) == before
}

test "a key that works is taken before a workaround" {
  tab = half_opening_menu()
  before = copied_markdown(tab)
  revisit(tab, space_opens_at_first)
  answer_same(tab)
  tab.click("Report")
  expect_counts(tab, same: 16, different: 4)
  expect_needed(tab, 0)
  expect_own(tab, 1, "Workaround", "Press Tab.")
  expect_steps(tab, 2, escape_closes, [plain("Tab"), plain("Space"), plain("Escape")])

  revisit(tab, space_opens_at_first)
  answer_different(tab, menu_half_opens)
  tab.click("Report")
  expect copied_markdown(tab) == before
}

test "a blank workaround is none" {
  tab = half_opening_menu()
  before = copied_markdown(tab)
  give_workaround(tab, enter_opens_at_first, "   ")
  expect_counts(tab, same: 4, different: 4, untested: 12)
  expect_no_word_of(tab, workaround_words)
  give_workaround(tab, enter_opens_at_first, " Press  Tab. ")
  expect copied_markdown(tab) == before
}

test "a workaround counts for nothing while its key works, and comes back with the failure" {
  tab = half_opening_menu()
  before = copied_markdown(tab)
  revisit(tab, enter_opens_at_first)
  answer_same(tab)
  tab.click("Report")
  expect_no_word_of(tab, workaround_words)

  revisit(tab, enter_opens_at_first)
  tab.click(menu_half_opens)
  expect tab.value("Workaround") == "Press Tab."
  tab.click("Report")
  expect copied_markdown(tab) == before
}

test "steps go round one failure and past another, whose workaround reads as it was typed" {
  (down_moves, enter_runs) = ("Down Arrow moves to the next item", "Enter runs the command")
  tab = report_on(:action_menu, differences: failing([
    enter_opens_at_first,
    down_moves,
    enter_runs,
  ]))
  markup = "Tab to the <li> *once*"
  give_workaround(tab, enter_opens_at_first, "Press Space.")
  give_workaround(tab, down_moves, markup)
  finish(tab, failure: enter_runs)
  expect_counts(tab, same: 17, different: 3)
  expect_needed(tab, 4)
  expect_own(tab, 2, "Workaround", markup)
  steps = [plain("Tab"), plain("Space"), past("Down Arrow", 2, markup), plain("Enter")]
  expect_steps(tab, 3, enter_runs, steps)
}

test "steps get past two failures, and an accepted check that needed neither isn't marked" {
  (tab_moves, space_unchooses) = ("Tab moves to the next item", "Space takes the choice back")
  tab = report_on(:checkboxes, differences: failing([enter_opens, space_opens]), name: "Fruit")
  give_workaround(tab, enter_opens, "Click the button.", needs_mouse: true)
  accept(tab, [space_opens])
  finish(tab, failure: tab_moves)
  give_workaround(tab, tab_moves, "Press Down Arrow.")
  finish(tab, failure: space_unchooses)
  expect_counts(tab, same: 11, different: 3, accepted: 1)
  expect_needed(tab, 9)
  expect tab.texts(css("#difference-3 h3")) == ["3 Fails: {space_unchooses}, after a workaround"]
  expect_steps(tab, 3, space_unchooses, [
    plain("Tab"),
    past("Enter", 1, "Click the button."),
    plain("Tab"),
    past("Tab", 2, "Press Down Arrow."),
    plain("Space"),
    plain("Space"),
  ])

  expect tab.texts(css(".accepted h3")) == [space_opens]
  expect accepted_in(copied_markdown(tab)) == [[space_opens, "Actual", nothing]]
}

test "two workarounds by keyboard are taken before one by mouse" {
  (forward, back) = ("Press Tab four times.", "Press Shift+Tab three times.")
  tab = report_on(:action_menu, differences: failing(menu_openings))
  give_workaround(tab, enter_opens_at_first, "Click the button.", needs_mouse: true)
  finish(tab)
  for title in [down_wraps, home_moves, escape_closes] {
    revisit(tab, title)
    answer_different(tab, nothing)
  }

  give_workaround(tab, up_opens_at_last, forward)
  give_workaround(tab, down_wraps, back)
  expect_counts(tab, same: 13, different: 7)
  expect_own(tab, 1, "Workaround, by mouse", "Click the button.")
  by_keys = [
    plain("Tab"),
    past("Up Arrow", 5, forward),
    past("Down Arrow", 6, back),
    plain("Escape"),
  ]
  expect_steps(tab, 3, escape_closes, by_keys)

  give_workaround(tab, enter_opens_at_first, "Click the button.")
  by_enter = [plain("Tab"), past("Enter", 1, "Click the button."), plain("Escape")]
  expect_steps(tab, 3, escape_closes, by_enter)
}

test "a selection list that half opens isn't shut, if the keyboard can get in" {
  half_opens = "The list opens, but no item has the focus."
  tab = report_on(
    :select,
    differences: failing(list_openings[..3], result: half_opens) + failing(list_openings[3..]),
  )

  expect_counts(tab, same: 4, different: 5, untested: 12)
  optional = list_openings[3..].map(title => (title, "Optional", false))
  expect_ranked(tab, list_openings[..3].map(title => (title, "Essential", true)) + optional)
  for (result, needs_mouse, need) in [
    (half_opens, false, "Important"),
    (half_opens, true, "Essential"),
    (nothing, false, "Essential"),
  ] {
    revisit(tab, list_openings[0])
    tab.click(result)
    give_workaround(tab, list_openings[0], "Press Down Arrow.", needs_mouse: needs_mouse)
    finish(tab)
    expect_counts(tab, same: 16, different: 5)
    expect_ranked(
      tab,
      list_openings[..3].map(title => (title, need, need == "Essential")) + optional,
    )
  }
}

test "only a failure with no workaround is blamed, and one that's out of reach counts for nothing" {
  tab_enters = "Tab moves to the control"
  tab = report_on(:select, differences: failing(list_openings))
  revisit(tab, tab_enters)
  answer_different(tab, nothing)
  give_workaround(tab, tab_enters, "Click its label.", needs_mouse: true)
  expect_counts(tab, same: 3, different: 6, untested: 12)
  expect_needed(tab, 8)
  expect tab.texts(css(".untested li"))
    .has("{enter_chooses}. Couldn't be reached, because of differences 2, 3, 4 and 5.")

  give_workaround(tab, list_openings[0], "Click the arrow.", needs_mouse: true)
  finish(tab)
  expect_counts(tab, same: 15, different: 6)
  expect_needed(tab, 20)

  revisit(tab, tab_enters)
  tab.click("Clear this answer")
  tab.click(nothing)
  expect tab.value("Workaround") == "" and not tab.is_checked("It needs a mouse")
  tab.click("Report")
  expect_counts(tab, different: 1, untested: 20)
  expect tab.texts(css(".untested small"))
    == List<Text>.filled(20, "Couldn't be reached, because of difference 1.")
  expect_no_word_of(tab, workaround_words)
}

fn example_with(workaround: Str, needs_mouse: Bool = false) -> BrowserTab {
  tab = open_example()
  expect_counts(tab, same: 15, different: 5, untested: 1)
  give_workaround(tab, enter_chooses, workaround, needs_mouse: needs_mouse)
  tab
}

test "a workaround brings back an answer of the example's, and goes with “Clear the answers”" {
  tab = example_with("Tab back to the control.")
  expect_counts(tab, same: 16, different: 5)
  expect_needed(tab, 1)
  expect_own(tab, 1, "Workaround", "Tab back to the control.")
  expect tab.texts(css("#difference-1 dt")) == ["Expected", "Actual", "Note", "Workaround"]
  expect tab.is_visible("This began as the example, so its answers may be imaginary.")

  tab.click("Clear the answers")
  tab.click("Clear them")
  finish(tab, failure: enter_chooses)
  expect_no_word_of(tab, workaround_words)
  revisit(tab, enter_chooses)
  expect tab.value("Workaround") == ""
}

test "a long workaround fits a small phone, and is printed" {
  set_time_limit(120s)
  words = "Click #{"delivery".repeat(12)}"
  tab = example_with(words, needs_mouse: true)
  tab.resize(320, 640)
  revisit(tab, "Down Arrow reopens the list at the chosen item")
  tab.click(nothing)
  expect not tab.overflows_horizontally(css("html"))
  tab.click("Report")
  expect not tab.overflows_horizontally(css("html"))

  tab.set_printing(true)
  for text in [
    "1 result needed a workaround.",
    "Workaround, by mouse",
    "In the client's version only (difference 1): {words}",
    "Different, after a workaround",
  ] {
    expect tab.is_visible(text)
  }
}
