// Whole audits with a harmless difference, as they're read on the screen and in the Markdown.
import test_tabs { BrowserTab, css }
import ./helpers {
  accept, acceptable, answer_same, copied_markdown, expect_counts, expect_no_word_of, failing,
  finish, give_workaround, open_example, open_saved, report_on, revisit, totals,
}
import ./rules/reader { accepted_in, differences_in, listed_under }
import ./titles {
  down_opens, down_opens_at_first, down_wraps, end_opens, enter_chooses, enter_opens,
  enter_opens_at_first, escape_closes, home_moves, menu_openings, space_opens, typing_opens,
  up_opens_at_last,
}

with test_tabs

const note_field = "A note for the report, if you like"
const nothing = "Nothing happens."
const scrolls = "It does all that, but the page scrolls too."
const none_but_accepted = "There are none, apart from those accepted."

// Each entry has a title, and then each label and its words. There's nothing else in the section.
fn expect_accepted(tab: BrowserTab, entries: [List<Text>]) {
  expect accepted_in(copied_markdown(tab)) == entries
  expect tab.count(css(".accepted li")) == entries.size
  for i, entry in entries {
    expect tab.texts(css(".accepted li:nth-child({i + 1}) :is(h3, dt, dd)")) == entry
  }
}

fn expect_differences(tab: BrowserTab, titles: [Str]) {
  written = differences_in(copied_markdown(tab))
  expect written.map(difference => copy difference.heading.cut_text(" (").0)
    == titles.map(title => "{title}")
  expect tab.texts(css(".finding h3"))
    == List.filled_by(titles.size, i => "{i + 1} Fails: {titles[i]}")
}

// The build before anything could be accepted wrote both of these.
const older_example: Str = embed "rules/golden/older_example.json"
const example_report: Str = embed "rules/golden/example_report.md"

fn open_example_or_older_save(is_older: Bool) -> BrowserTab {
  if is_older { open_saved(older_example, "/report") } else { open_example() }
}

test "the example and an older save of it have nothing accepted, and are reported as before" {
  tab = open_example_or_older_save(each(false, true))
  expect totals(tab) == ["Same 15", "Different 5", "Untested 1", "Not answered 0"]
  expect copied_markdown(tab) == example_report
  expect_no_word_of(tab, ["accept"])
  tab.click("New audit")
  expect tab.is_visible("12 of 12 still possible")
}

test "a selection list that changes its value without opening has no difference once that's accepted" {
  note = "It changes the value without opening."
  titles: List<Str> = [
    down_opens,
    end_opens,
    typing_opens,
    "Down Arrow reopens the list at the chosen item",
  ]

  tab = report_on(
    :select,
    differences: titles.map(title => (title, "Something else happens.", note)),
  )
  expect_counts(tab, same: 17, different: 4)
  expect_no_word_of(tab, ["accept"])
  accept(tab, titles.reversed())
  tab.reload()
  expect_counts(tab, same: 17, accepted: 4)
  expect tab.texts(css(".alert")) == [none_but_accepted]
  expect_accepted(tab, titles.map(title => [copy title, "Actual", copy note]))
  expect not tab.screen().contains("Fails") and not copied_markdown(tab).contains("Fails")
  expect tab.count(css(".steps")) == 0

  revisit(tab, "Tab chooses the item and moves on")
  tab.click("Clear this answer")
  tab.click("Report")
  expect tab.has_text(css(".alert"), "isn't finished") and not tab.is_visible(none_but_accepted)
}

const space_runs = "Space runs the command"
const markup = "The <ul> has *four* items"

fn menu_with_two_accepted() -> BrowserTab {
  tab = report_on(:action_menu, differences: failing([
    down_wraps,
    home_moves,
    space_runs,
    escape_closes,
  ]))
  accept(tab, [home_moves, escape_closes])
  revisit(tab, home_moves)
  tab.type(note_field, markup)
  tab.click("Report")
  tab
}

test "the differences are numbered without those accepted, which keep the checks' order" {
  tab = menu_with_two_accepted()
  expect_counts(tab, same: 16, different: 2, accepted: 2)
  expect_differences(tab, [down_wraps, space_runs])
  expect_accepted(tab, [
    [home_moves, "Actual", nothing, "Note", markup],
    [escape_closes, "Actual", nothing],
  ])
  expect tab.count(css(".alert")) == 0
  expect tab.texts(css(".sections h2")) == ["Differences", "Accepted"]
  expect tab.texts(css("tbody tr:has(.is-accepted)"))
    == ["{home_moves} Optional Accepted", "{escape_closes} Important Accepted"]

  tab.click("Compare")
  expect tab.has_text(css(".finished"), "You found 2 differences. To change")
  expect tab.texts(css(".all-checks li:has(.is-accepted)"))
    == ["{home_moves} Accepted", "{escape_closes} Accepted"]
  expect tab.count(css(".cell-accepted")) == 2

  accept(tab, [escape_closes], is_ticked: false)
  expect_differences(tab, [escape_closes, down_wraps, space_runs])
  expect tab.texts(css("#difference-1 kbd")) == ["Tab", "Enter", "Escape"]
}

type Change = another_result | the_same | cleared

test "a tick doesn't come back with its result" {
  tab = menu_with_two_accepted()
  revisit(tab, home_moves)
  change = each(Change.all)
  match change {
    :another_result => tab.click("Focus ends up somewhere else.")
    :the_same => {
      answer_same(tab)
      revisit(tab, home_moves)
    }
    :cleared => tab.click("Clear this answer")
  }

  tab.click(nothing)
  expect tab.is_visible(acceptable) and not tab.is_checked(acceptable)
  expect tab.value(note_field) == if change == :cleared { "" } else { markup }
  tab.click("Report")
  expect_counts(tab, same: 16, different: 3, accepted: 1)
  expect_differences(tab, [down_wraps, home_moves, space_runs])
}

test "a key that only scrolls can be accepted, unless it's Essential" {
  (down, end) = ("Down Arrow moves to the next item", "End moves to the last item")
  tab = report_on(:listbox, differences: failing([down, end], result: scrolls))
  revisit(tab, down)
  expect not tab.is_visible(acceptable)
  accept(tab, [end])
  expect_counts(tab, same: 9, different: 1, accepted: 1)
  expect_accepted(tab, [[end, "Actual", scrolls]])
}

test "an accepted check is marked as after a workaround, and is untested without it" {
  openings = failing(menu_openings, result: "The menu opens, but no item has the focus.")
  tab = report_on(:action_menu, differences: openings)
  give_workaround(tab, enter_opens_at_first, "Press Tab.")
  finish(tab, failure: home_moves)
  accept(tab, [home_moves])
  expect_counts(tab, same: 15, different: 4, accepted: 1)
  expect tab.is_visible("12 results needed a workaround.")
  expect tab.texts(css("tbody tr")).has("{home_moves} Optional Accepted, after a workaround")
  expect_accepted(tab, [["{home_moves}, after a workaround", "Actual", nothing]])
  before = copied_markdown(tab)

  give_workaround(tab, enter_opens_at_first, "")
  expect_counts(tab, same: 4, different: 4, untested: 12)
  expect tab.texts(css("tbody tr")).has("{home_moves} Optional Untested")
  expect_no_word_of(tab, ["accept"])
  give_workaround(tab, enter_opens_at_first, "Press Tab.")
  expect copied_markdown(tab) == before
}

test "accepting an answer of the example's keeps its notice, and “Clear the answers” takes the tick" {
  tab = open_example_or_older_save(each(false, true))
  accept(tab, [down_opens])
  expect_counts(tab, same: 15, different: 4, accepted: 1, untested: 1)
  expect tab.is_visible("This began as the example, so its answers may be imaginary.")
  expect tab.texts(css(".sections h2")) == ["Differences", "Accepted", "Untested"]
  expect copied_markdown(tab).lines().filter(line => line.starts_with("## "))
    == ["## Differences", "## Accepted", "## Untested", "## Same"]
  expect tab.is_visible(
    "These neither passed nor failed. Test them once the differences are mended."
  )
  tab.click("Compare")
  expect tab.has_text(css(".finished"), "You found 4 differences, which left 1 check untested.")

  tab.click("Clear the answers")
  tab.click("Clear them")
  finish(tab)
  revisit(tab, down_opens)
  tab.click(scrolls)
  expect tab.is_visible(acceptable) and not tab.is_checked(acceptable)
}

test "a selection list that no key opens keeps its Essential differences, whatever is ticked" {
  titles: List<Str> = [enter_opens, space_opens, down_opens]
  tab = report_on(:select, differences: failing(titles))
  before = copied_markdown(tab)
  accept(tab, titles)
  expect copied_markdown(tab) == before
  expect tab.texts(css(".finding .badge")) == ["Essential", "Essential", "Essential"]
  tab.click("Compare")
  expect tab.has_text(css(".finished"), "You found 3 differences.")

  revisit(tab, titles[0])
  answer_same(tab)
  tab.click("Report")
  expect_counts(tab, same: 19, accepted: 2)
}

fn expect_untested(tab: BrowserTab, title: Str, causes: Str) {
  line = "{title}. Couldn't be reached, because of {causes}."
  expect tab.texts(css(".untested li")).has(line)
  expect listed_under(copied_markdown(tab), "Untested").has(line)
}

test "an accepted failure still leaves checks untested, which name it since it has no number" {
  tab = report_on(:autocomplete, differences: failing([down_opens_at_first, up_opens_at_last]))
  expect_untested(tab, enter_chooses, "differences 1 and 2")
  accept(tab, [down_opens_at_first])
  expect_untested(
    tab,
    enter_chooses,
    "difference 1, and the accepted check “{down_opens_at_first}”",
  )

  accept(tab, [up_opens_at_last])
  expect_counts(tab, same: 10, accepted: 2, untested: 7)
  expect_untested(
    tab,
    enter_chooses,
    "the accepted checks “{down_opens_at_first}” and “{up_opens_at_last}”",
  )
  expect tab.is_visible(none_but_accepted) and tab.is_visible("These neither passed nor failed.")
  tab.click("Compare")
  expect tab.has_text(css(".finished"), "You found 0 differences, and 7 checks are untested.")
}

fn shut_list_with_home_accepted() -> BrowserTab {
  titles: List<Str> = [enter_opens, space_opens, down_opens, home_moves]
  tab = report_on(:select, differences: failing(titles), name: "Fruit")
  accept(tab, [home_moves])
  tab
}

test "an untested check names several differences and an accepted check together" {
  tab = shut_list_with_home_accepted()
  expect_counts(tab, same: 7, different: 3, accepted: 1, untested: 10)
  reason =
    "Couldn't be reached, because of differences 1, 2 and 3, and the accepted check “{home_moves}”."
  expect tab.texts(css(".untested small")) == List<Text>.filled(10, reason)
  expect listed_under(copied_markdown(tab), "Untested").count(line => line.ends_with(reason)) == 10
  tab.click("Compare")
  expect tab.has_text(css(".finished"), "You found 3 differences, and 10 checks are untested.")
}

// The table has a run of rows for each value of this column, and each run is in the checks' order.
fn expect_sorted(tab: BrowserTab, column: Int, runs: [(Str, Int)], unsorted: [Text]) {
  expect tab.texts(css("tbody tr > :nth-child({column})"))
    == runs.flat_map(((value, count)) => List<Text>.filled(count, value))
  expect tab.texts(css("tbody tr"))
    == runs.flat_map(((value, _)) => unsorted.filter(line => line.contains(" {value}")))
}

test "the table sorts by importance or by result, and the Markdown doesn't change" {
  tab = shut_list_with_home_accepted()
  (unsorted, markdown) = (tab.texts(css("tbody tr")), copied_markdown(tab))
  tab.click("Importance")
  expect_sorted(tab, 2, [("Essential", 10), ("Important", 5), ("Optional", 6)], unsorted)
  expect tab.texts(css("tbody tr > :first-child"))[4..7] == [enter_opens, space_opens, down_opens]
  expect copied_markdown(tab) == markdown

  tab.click("Result")
  expect_sorted(
    tab,
    3,
    [("Same", 7), ("Different", 3), ("Accepted", 1), ("Untested", 10)],
    unsorted,
  )
  expect copied_markdown(tab) == markdown
}

test "steps get past an accepted failure by its workaround, on a line with no number" {
  words = "Click <b>Apple</b>."
  tab = report_on(:autocomplete, differences: failing([down_opens_at_first, up_opens_at_last]))
  accept(tab, [down_opens_at_first])
  give_workaround(tab, down_opens_at_first, words, needs_mouse: true)
  finish(tab, failure: enter_chooses)
  expect_accepted(tab, [[down_opens_at_first, "Actual", nothing, "Workaround, by mouse", words]])
  line = "In the client's version only: {words}"
  expect tab.texts(css("#difference-1 kbd")) == ["Tab", "Down Arrow", "Down Arrow", "Enter"]
  expect tab.texts(css(".aside")) == [line]
  expect differences_in(copied_markdown(tab))[0].asides == [none, some(line), none, none]
}

test "an accepted check with a long note fits a small phone, and is printed" {
  set_time_limit(120s)
  words = "It scrolls #{"delivery".repeat(12)}"
  tab = open_example()
  tab.resize(320, 640)
  revisit(tab, down_opens)
  tab.type(note_field, words)
  tab.click(acceptable)
  expect not tab.overflows_horizontally(css("html"))
  tab.click("Report")
  expect not tab.overflows_horizontally(css("html"))

  tab.set_printing(true)
  expect totals(tab).has("Accepted 1")
  expect tab.texts(css(".accepted :is(h3, dd)")) == [down_opens, scrolls, words]
  expect tab.is_visible(words)
}
