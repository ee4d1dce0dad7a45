import json
import test_tabs { BrowserTab, css, open_tab, role }
import ./helpers {
  answer_different, answer_same, choose, copied_markdown, failing, fruit_items, open_audit,
  open_example, open_saved, report_on, saved_text, totals, use_chromium,
}
import ./rules/audit { Audit }
import ./rules/example { example_audit }
import ./rules/interview { Amount, Answers, Purpose, Showing, Typing }
import ./rules/pattern { Pattern, reason_for }
import ./rules/reader { rendered }
import ./titles { home_moves }

with test_tabs

const imaginary = "This began as the example, so its answers may be imaginary."

// Whether the page has the sentence, as every screen must if any does.
fn every_screen_says(tab: BrowserTab, sentence: Str) -> Bool {
  var seen = List<Bool>()
  for screen in ["Interview", "Specimen", "Compare", "Report"] {
    tab.click(screen)
    seen.push(tab.is_visible(sentence))
  }

  expect seen.all(is_there => is_there == seen[0])
  seen[0]
}

fn relabel(tab: BrowserTab, name: Str, item_lines: Str) {
  tab.visit("/specimen?tab=labels")
  tab.type("The control's name", name)
  tab.type("Its items, one to a line", item_lines)
}

fn open_example_with_clients_labels() -> BrowserTab {
  tab = open_example()
  relabel(tab, "Country", "France\nGermany\nItaly\nSpain")
  tab.type("Where to find it", "Sign-up form")
  tab.reload()
  tab
}

test "the example says what it is on every screen and in the Markdown" {
  tab = open_example()
  expect every_screen_says(tab, imaginary) and copied_markdown(tab).contains(imaginary)
  expect totals(tab) == ["Same 15", "Different 5", "Untested 1", "Not answered 0"]
}

test "it still says so with the client's labels, after a reload" {
  tab = open_example_with_clients_labels()
  expect every_screen_says(tab, imaginary) and copied_markdown(tab).contains(imaginary)
  expect totals(tab) == ["Same 13", "Different 5", "Untested 1", "Not answered 2"]
}

test "“Clear the answers” asks first, and keeps the interview and the labels" {
  tab = open_example_with_clients_labels()
  tab.click("Report")
  before = saved_text(tab)
  tab.click("Clear the answers")
  expect tab.has_text(role(:dialog), "Clear every answer?")
  tab.click("Keep them")
  expect saved_text(tab) == before and tab.is_visible(imaginary)

  tab.click("Clear the answers")
  tab.click("Clear them")
  for _ in 0..2 {
    expect not every_screen_says(tab, imaginary) and not copied_markdown(tab).contains(imaginary)
    expect tab.texts(css("h1")) == ["Country"] and tab.is_visible("Where: Sign-up form")
    expect tab.has_text(css(".identity"), "is really: Selection list.")
    expect tab.has_text(css("tbody"), "Typing “i” jumps to a matching item")
    expect totals(tab) == ["Same 0", "Different 0", "Untested 0", "Not answered 21"]
    tab.reload()
  }
}

test "it clears every pattern's answers and notes, in every tab" {
  first = open_example()
  identify_as(first, :links)
  first.click("Compare")
  answer_different(first, "Nothing happens.", note: "It's skipped.")
  second = open_tab("/report")
  first.click("Clear the answers")
  second.click("Interview")
  second.type("The client calls it a", "picker")
  first.click("Clear them")
  expect not every_screen_says(second, imaginary)
  audit = json.decode<Audit>(saved_text(second))
  expect audit.observations.is_empty() and audit.nickname == "picker"
}

test "the keyboard keeps its place when the button goes" {
  tab = open_example()
  use_chromium(tab)
  tab.press_in("Clear the answers", "enter")
  tab.press_in("Clear them", "enter")
  expect tab.is_focused(css(".notices"))
  tab.press("tab")
  expect tab.is_focused("Copy as Markdown")
}

test "a printed report has the notice, without its button" {
  tab = open_example()
  tab.set_printing(true)
  expect tab.is_visible(imaginary) and not tab.is_visible("Clear the answers")
}

test "an older save has no notice, and its example is still left with no question" {
  tab = open_saved(json.encode(example_audit()).replace(`,"began_as_example":true`, ""), "/")
  expect not every_screen_says(tab, imaginary) and tab.count(css(".finding")) == 5
  tab.click("New audit")
  expect tab.is_visible("12 of 12 still possible")
}

type Kind = links | menu | list

type Edit =
  | relabel(items: u8)
  | reidentify(Kind)
  | answer
  | clear_an_answer
  | reload
  | clear_the_answers(agrees: Bool)
  | new_audit(agrees: Bool)

type Edits = List<Edit> where it.size <= 6

fn identify_as(tab: BrowserTab, kind: Kind) {
  tile = match kind {
    :links => "Goes to another page"
    :menu => "Does something at once"
    :list => "Sets a value"
  }

  tab.click("Interview")
  choose(tab, ["Sets a value", "No text field", "One", "Once it's opened", tile])
}

test "whatever is done to the example, its answers are never reported without the notice" (
  edits: Edits,
) {
  set_time_limit(120s)
  tab = open_example()
  var is_example = true
  for change in edits {
    expect tab.is_visible(imaginary) == is_example
    match change {
      :relabel(items) => {
        relabel(tab, "{items}", "a\nb\nc\nd\ne"[..2 * Int(items % 5)])
        tab.type("Where to find it", "{items}")
      }
      :reidentify(kind) => identify_as(tab, kind)
      :answer => {
        tab.click("Compare")
        if tab.count(css(".finished")) == 0 { answer_same(tab) }
      }
      :clear_an_answer => {
        tab.click("Compare")
        tab.press_in(css(".all-checks li:first-child button"), "enter")
        if tab.is_visible("Clear this answer") { tab.press_in("Clear this answer", "enter") }
      }
      :reload => tab.reload()
      :clear_the_answers(agrees) => if is_example {
        tab.click("Clear the answers")
        tab.click(if agrees { "Clear them" } else { "Keep them" })
        is_example = not agrees
      }
      :new_audit(agrees) => {
        tab.click("New audit")
        is_asked = tab.count(role(:dialog)) == 1
        if is_asked {
          tab.click(if agrees { "Replace it" } else { "Keep it" })
        }

        if agrees or not is_asked { is_example = false }
        identify_as(tab, :list)
      }
    }
  }

  // This auditor never found a difference, so any that's reported is one of the example's.
  identify_as(tab, :list)
  tab.click("Compare")
  if tab.count(css(".finished")) == 0 { answer_same(tab) }
  expect every_screen_says(tab, imaginary) == is_example
  expect copied_markdown(tab).contains(imaginary) == is_example
  expect (tab.count(css(".finding")) > 0) == is_example
}

const unreadable = "The saved audit couldn't be read, so this one starts blank."

test "a save that can't be read opens blank and says so, until a question is answered" {
  tab = open_saved(`{broken`, "/")
  expect tab.is_visible("12 of 12 still possible") and every_screen_says(tab, unreadable)
  tab.reload()
  expect every_screen_says(tab, unreadable)
  tab.click("Interview")
  choose(tab, ["Sets a value"])
  expect not every_screen_says(tab, unreadable)
  tab.reload()
  expect not every_screen_says(tab, unreadable)
}

test "a first visit has no notice" {
  tab = open_tab("/")
  expect not every_screen_says(tab, unreadable) and not every_screen_says(tab, imaginary)
}

test "however a save is damaged, the page has all of it or says that it couldn't be read" (
  position: u16,
) {
  whole = json.encode(Audit { ..example_audit(), began_as_example: false })
  at = Int(position) % whole.size
  text = each(whole[..at], "{whole[..at]}\"{whole[at..]}", whole)
  tab = open_saved(text, "/")
  is_blank = tab.is_visible("12 of 12 still possible")
  expect tab.is_visible(unreadable) == is_blank and is_blank == (text != whole)
}

test "the notice goes at the first change of any kind, even one that can't be saved" {
  tab = open_saved(each("", "null", `{"answers":{"purpose":"teleports"}}`), "/")
  tab.set_storage_full(each(false, true))
  expect tab.is_visible(unreadable)
  match each(0..3) {
    0 => tab.type("The client calls it a", "picker")
    1 => choose(tab, ["None"])
    else => tab.click("Open an example report")
  }

  expect not every_screen_says(tab, unreadable)
}

const honorifics = "Mr\nMrs\nMs\nDr"

// Compare and the report have this notice, and the Markdown has this “Labels” line.
fn expect_sample_notice(tab: BrowserTab, notice: Str?, line: Str?) {
  for screen in ["Compare", "Report"] {
    tab.click(screen)
    if notice is some(words) {
      expect tab.texts(css(".sample-notice")) == ["{words} Use the client's labels"]
      expect tab.attribute("Use the client's labels", "href") == "/specimen?tab=labels"
    } else {
      expect not tab.screen().contains("sample")
    }
  }

  lines = copied_markdown(tab).lines().filter_map(fact => fact.strip_prefix("- **Labels:** "))
  expect lines.size <= 1 and lines.first() == line
}

test "a report that's headed by a sample name says so, in print too" {
  tab = report_on(:select, differences: failing([home_moves]), item_lines: honorifics)
  expect tab.texts(css("h1")) == ["Delivery"]
  expect totals(tab) == ["Same 20", "Different 1", "Untested 0", "Not answered 0"]
  expect_sample_notice(
    tab,
    "These steps use a sample name.",
    "The steps use a sample name, and not the client's.",
  )
  tab.set_printing(true)
  expect tab.texts(css(".sample-notice")) == ["These steps use a sample name."]
}

test "the notice names just the labels that are samples" {
  tab = report_on(:select, item_lines: honorifics)
  relabel(tab, "   ", honorifics)
  expect_sample_notice(
    tab,
    "These steps use a sample name.",
    "The steps use a sample name, and not the client's.",
  )
  for name in ["Title", "Delivery"] {
    relabel(tab, name, honorifics)
    expect_sample_notice(tab, none, none)
  }

  relabel(tab, "Title", "")
  expect_sample_notice(
    tab,
    "These steps name sample items.",
    "The steps name sample items, and not the client's.",
  )
  relabel(tab, "", "")
  expect_sample_notice(
    tab,
    "These steps use a sample name and sample items.",
    "The steps use a sample name and sample items, and not the client's.",
  )
}

test "the example's labels are its own" {
  expect_sample_notice(open_audit(example_audit(), "/"), none, none)
}

test "the report repeats the interview's warning, after saying what the control is" {
  warning = "A field that forgets what was chosen holds no value. This treats it as holding one, but look again at whether its items are really commands."
  tab = open_tab("/")
  choose(tab, ["Sets a value", "No text field", "None", "Once it's opened"])
  tab.click("Report")
  expect tab.texts(css(".identity > p"))[..2]
    == ["This “dropdown” is really: Selection list. {reason_for(:select)}", warning]
  expect copied_markdown(tab).contains("{reason_for(:select)}\n- **Warning:** {warning}\n")
  tab.set_printing(true)
  expect tab.is_visible(warning)
  tab.set_printing(false)

  tab.click("Interview")
  choose(tab, ["One"])
  tab.click("Report")
  expect not tab.is_visible(warning) and not copied_markdown(tab).contains("Warning")
}

test "for any answers, the report has just the warning that the interview gives" {
  answers = Answers {
    purpose: each(Purpose.all),
    typing: each(Typing.all),
    amount: each(Amount.all.map(amount => some(amount)) + [none]),
    showing: each(Showing.all),
  }

  if answers.pattern() is none { return }
  tab = open_audit(Audit { answers }, "/")
  warnings = tab.texts(css(".verdict .caveat"))
  tab.click("Report")
  expect tab.texts(css(".identity .caveat")) == warnings
  expect copied_markdown(tab)
      .lines()
      .filter_map(line => line.strip_prefix("- **Warning:** "))
      .map(line => rendered(line))
    == warnings
}

const no_jump = "Jumping to an item by typing wasn't checked with these labels."

test "the report says when the labels left out the check of jumping, and counts nothing for it" {
  cities = "東京\n大阪\n京都"
  (pattern, item_lines, checks, is_said): (Pattern, Str, Int, Bool) = each(
    (:select, cities, 19, true),
    (:listbox, cities, 10, true),
    (:autocomplete, cities, 19, false),
    (:links, cities, 14, false),
    (:select, fruit_items, 21, false),
  )

  tab = report_on(pattern, item_lines: item_lines)
  expect totals(tab) == ["Same {checks}", "Different 0", "Untested 0", "Not answered 0"]
  expect tab.is_visible(no_jump) == is_said and copied_markdown(tab).contains(no_jump) == is_said
  tab.set_printing(true)
  expect tab.is_visible(no_jump) == is_said
}
