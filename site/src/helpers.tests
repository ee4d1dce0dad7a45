// Steps that the page tests share. They read the specimen as a screen reader would, from the
// browser's focus and from ARIA, and never from the page's own state.
import json
import test_tabs { BrowserTab, css, open_blank_tab, open_tab }
import ./rules/audit { Audit }
import ./rules/interview { Answers }
import ./rules/keys { Key }
import ./rules/pattern { Pattern }
import ./rules/reader { differences_in }

const storage_key = "audit"

// Opens the page in a browser that has this text as its save, which needn't be an audit.
pub fn open_saved(text: Str, address: Str) -> BrowserTab {
  tab = open_blank_tab()
  tab.store(:local, storage_key, text)
  tab.visit(address)
  tab
}

pub fn open_audit(audit: Audit, address: Str) -> BrowserTab {
  open_saved(json.encode(audit), address)
}

pub fn open_pattern(pattern: Pattern, address: Str) -> BrowserTab {
  open_audit(Audit { answers: Answers.typical_of(pattern) }, address)
}

pub fn open_example() -> BrowserTab {
  tab = open_tab("/")
  tab.click("Open an example report")
  tab
}

// Going from pattern to pattern in one tab saves starting Chromium for each.
pub fn switch_to(tab: BrowserTab, pattern: Pattern, name: Str = "", item_lines: Str = "") {
  audit = Audit { answers: Answers.typical_of(pattern), name, item_lines }
  tab.store(:local, storage_key, json.encode(audit))
  tab.reload()
}

pub fn saved_text(tab: BrowserTab) -> Text {
  tab.stored(:local, storage_key) else panic("an audit was saved")
}

// Chooses these tiles in the interview, whose screen has to be open.
pub fn choose(tab: BrowserTab, labels: [Str]) {
  for label in labels { tab.click(css(".tile span", text: label)) }
}

// Asking for a measurement moves the whole test from the simulated browser to Chromium.
pub fn use_chromium(tab: BrowserTab) { _ = tab.bounding_box(css("main")) }

// The name that `tab.press` has for a key.
pub fn name_in_tests(key: Key) -> Text {
  match key {
    :tab => "tab"
    :shift_tab => "shift+tab"
    :enter => "enter"
    :space => "space"
    :escape => "escape"
    :up => "up"
    :down => "down"
    :home => "home"
    :end => "end"
    :letter(letter) => letter
  }
}

pub const the_control = "#specimen-control"

// The label of the item that has the focus, or else "before", "control", "after" or "elsewhere".
pub fn focus_of(tab: BrowserTab) -> Text {
  if tab.is_focused("Start here") { return "before" }
  if tab.is_focused("Back to start") { return "after" }
  if tab.is_focused(css(the_control)) {
    active = tab.attribute(css(the_control), "aria-activedescendant") else return "control"
    return tab.texts(css("#{active}")).first() else "elsewhere"
  }

  tab.texts(css("#specimen .item:focus, #specimen .item:has(:focus)")).first() else "elsewhere"
}

pub fn is_open(tab: BrowserTab) -> Bool {
  is_expanded = tab.attribute(css(the_control), "aria-expanded") == "true"
  expect is_expanded == tab.is_visible(css("#specimen-list"))
  is_expanded
}

pub fn shown_items(tab: BrowserTab) -> List<Text> { tab.texts(css("#specimen .item")) }

// The items that are checked or selected, even if their list is closed.
pub fn chosen_items(tab: BrowserTab, items: [Text]) -> List<Text> {
  if tab.count(css("div[role=combobox]")) == 1 { return tab.texts(css(the_control)) }
  if tab.count(css("input[role=combobox]")) == 1 { return tab.texts(css("#specimen-chosen span")) }

  var chosen = List<Text>()
  for item, label in items {
    marked = "#specimen-item-{item}:is([aria-checked=true], [aria-selected=true], :checked)"
    if tab.count(css("#specimen:has({marked})")) == 1 { chosen.push(label) }
  }

  chosen
}

// Answers the check that's being asked, and moves on to the next.
pub fn answer_same(tab: BrowserTab) { tab.press_in("The client's does the same", "enter") }

pub fn answer_different(tab: BrowserTab, difference: Str, note: Str = "") {
  tab.click(difference)
  if not note.is_empty() { tab.type("A note for the report, if you like", note) }
  tab.press_in("Next check", "enter")
}

pub fn go_back_to(tab: BrowserTab, title: Str) {
  tab.press_in(css(".all-checks button", showing: title), "enter")
}

pub fn asked(tab: BrowserTab) -> Text { tab.texts(css("#question-title"))[0] }

// These read the report, whose screen has to be open.
pub fn totals(tab: BrowserTab) -> List<Text> { tab.texts(css(".totals > div")) }

pub fn copied_markdown(tab: BrowserTab) -> Text {
  tab.click("Copy as Markdown")
  tab.copied() else panic("the report was copied")
}

// The counts on the screen and in the Markdown. With none accepted, neither has that count.
pub fn expect_counts(
  tab: BrowserTab,
  same: Int = 0,
  different: Int = 0,
  accepted: Int = 0,
  untested: Int = 0,
  unanswered: Int = 0,
) {
  var counts: List<(Text, Int)> = [("Same", same), ("Different", different)]
  if accepted > 0 { counts.push(("Accepted", accepted)) }
  counts += [("Untested", untested), ("Not answered", unanswered)]
  expect totals(tab) == counts.map(((label, count)) => "{label} {count}")

  written = counts.map(((label, count)) => "{count} {label.lower_ascii()}")
  expect copied_markdown(tab).contains(" checks:** {written.join(", ")}")
}

// Neither the screen nor the Markdown has any of these words, even with capitals.
pub fn expect_no_word_of(tab: BrowserTab, words: [Str]) {
  for text in [tab.screen(), copied_markdown(tab)] {
    for word in words { expect not text.lower_ascii().contains(word) }
  }
}

const all_fail = "Enter, Space and Down Arrow all fail here, so this is Essential."

// Each difference has a title, an importance, and whether it says that all three keys fail. That's
// so in its card, in the table and in the Markdown.
pub fn expect_ranked(tab: BrowserTab, differences: [(Str, Str, Bool)]) {
  markdown = copied_markdown(tab)
  sections = markdown.split_text("\n### ").list()[1..]
  expect tab.count(css(".finding")) == differences.size and sections.size == differences.size
  for i, (title, need, is_raised) in differences {
    card = "#difference-{i + 1}"
    expect tab.texts(css("{card} h3")) == ["{i + 1} Fails: {title}"]
    expect tab.texts(css("{card} .badge")) == [need]
    expect tab.has_text(css(card), all_fail) == is_raised
    expect tab.texts(css("tbody tr")).has("{title} {need} Different")
    expect differences_in(markdown)[i].heading == "{title} ({need})"
    expect sections[i].contains(all_fail) == is_raised
  }

  if not differences.any(((_, _, is_raised)) => is_raised) {
    expect_no_word_of(tab, ["all fail here"])
  }
}

pub const fruit_items = "Apple\nBanana\nCherry\nblueberry"

// Answers each check that's asked as the same, except for those whose titles are in `differences`,
// with a result and a note. Then it opens the report.
pub fn report_on(
  pattern: Pattern,
  differences: [(Str, Str, Str)] = [],
  name: Str = "",
  item_lines: Str = fruit_items,
) -> BrowserTab {
  tab = open_audit(Audit { answers: Answers.typical_of(pattern), name, item_lines }, "/compare")
  while tab.count(css(".finished")) == 0 {
    title = asked(tab)
    if differences.first_where(difference => difference.0 == title) is some((_, result, note)) {
      answer_different(tab, result, note: note)
    } else {
      answer_same(tab)
    }
  }

  tab.click("Read the report")
  tab
}

pub fn failing(titles: [Str], result: Str = "Nothing happens.") -> List<(Str, Str, Str)> {
  titles.map(title => (title, result, ""))
}

pub fn revisit(tab: BrowserTab, title: Str) {
  tab.click("Compare")
  go_back_to(tab, title)
}

pub fn give_workaround(tab: BrowserTab, title: Str, text: Str, needs_mouse: Bool = false) {
  revisit(tab, title)
  tab.type("Workaround", text)
  if tab.is_checked("It needs a mouse") != needs_mouse { tab.click("It needs a mouse") }
  tab.press_in("Next check", "enter")
  tab.click("Report")
}

pub const acceptable = "This is acceptable"

// Ticks the checks or unticks them, and goes back to the report.
pub fn accept(tab: BrowserTab, titles: [Str], is_ticked: Bool = true) {
  for title in titles {
    revisit(tab, title)
    expect tab.is_checked(acceptable) != is_ticked
    tab.click(acceptable)
  }

  tab.click("Report")
}

// Answers what's left as the same, except for one check where nothing happens.
pub fn finish(tab: BrowserTab, failure: Str = "") {
  tab.click("Compare")
  while tab.count(css(".finished")) == 0 {
    if asked(tab) == failure { answer_different(tab, "Nothing happens.") } else { answer_same(tab) }
  }

  tab.click("Report")
}
