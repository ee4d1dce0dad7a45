import test_tabs { BrowserTab, css, open_tab, wait }
import ./helpers {
  acceptable, answer_different, answer_same, asked, choose, go_back_to, is_open, open_pattern,
}

with test_tabs

const finished = "That's every check that can be reached."

fn standings(tab: BrowserTab) -> List<Text> { tab.texts(css(".all-checks small")) }

// A set of links, where the four checks of the way in and out have passed.
fn open_links_at_fifth_check() -> BrowserTab {
  tab = open_pattern(:links, "/compare")
  for _ in 0..4 { answer_same(tab) }
  tab
}

test "a check gives its steps and its result, and the specimen acts them out" {
  tab = open_links_at_fifth_check()
  expect asked(tab) == "Enter opens the list" and tab.is_focused(css("#question-title"))
  expect tab.has_text(css(".panel"), "Check 5 of 14") and tab.is_visible("10 of 14 left to answer")
  expect tab.texts(css(".steps li"))
    == ["Start afresh and put the focus just before “Products”.", "Press Tab", "Press Enter"]

  expect tab.texts(css(".expected")) == ["The list opens. Focus stays on the button."]
  wait(2s)
  expect is_open(tab) and tab.texts(css(".trail kbd")) == ["Tab", "Enter"]
}

test "later steps avoid a key that didn't work" {
  tab = open_links_at_fifth_check()
  answer_different(tab, "Nothing happens.")
  answer_same(tab)
  expect asked(tab) == "Enter closes the list"
  expect tab.texts(css(".steps kbd")) == ["Tab", "Space", "Enter"]
}

test "once no key opens the list, what's inside is untested and isn't asked about" {
  tab = open_links_at_fifth_check()
  answer_different(tab, "Nothing happens.")
  expect standings(tab)[4..] == ["Different", "Ready"] + List<Text>.filled(8, "Later")
  tab.click("The list doesn't open.")
  expect tab.is_visible("This leaves 8 checks out of reach, to be listed as untested.")
  tab.click("Next check")
  expect asked(tab) == finished and tab.is_focused(css("#question-title"))
  expect tab.has_text(css(".finished"), "You found 2 differences, which left 8 checks untested.")
  expect standings(tab)[6..] == List<Text>.filled(8, "Untested")
  expect tab.count(css(".cell-untested")) == 8 and tab.count(css(".cell-same")) == 4
}

test "changing an early answer sets the later ones aside, and changing it back restores them" {
  tab = open_links_at_fifth_check()
  go_back_to(tab, "Tab moves to the control")
  tab.click("Focus ends up somewhere else.")
  expect standings(tab) == ["Different"] + List<Text>.filled(13, "Untested")
  answer_same(tab)
  expect standings(tab)[..5] == ["Same", "Same", "Same", "Same", "Ready"]
}

test "an answer can be cleared" {
  tab = open_links_at_fifth_check()
  go_back_to(tab, "Tab moves on past the control")
  tab.click("Clear this answer")
  expect standings(tab)[..4] == ["Same", "Ready", "Later", "Same"]
  expect asked(tab) == "Tab moves on past the control" and tab.is_focused(css("#question-title"))
}

test "a half-written note outlasts a reload and a change of mind" {
  tab = open_links_at_fifth_check()
  tab.click("Something else happens.")
  tab.type("A note for the report, if you like", "It submits the")
  tab.reload()
  go_back_to(tab, "Enter opens the list")
  tab.click("Nothing happens.")
  expect tab.value("A note for the report, if you like") == "It submits the"
}

test "a workaround is offered only for a failure, and is kept until its answer is cleared" {
  tab = open_links_at_fifth_check()
  answer_same(tab)
  expect not tab.is_visible("Workaround")
  tab.click("Nothing happens.")
  expect tab.has_text(css("#workaround-hint"), "What to do next, after the failed key,")
  tab.type("Workaround", "Click  it")
  tab.click("It needs a mouse")
  tab.type("A note for the report, if you like", "Dead key")

  tab.click("It does all that, but the page scrolls too.")
  expect not tab.is_visible("Workaround") and not tab.is_visible("It needs a mouse")
  answer_same(tab)
  tab.reload()
  go_back_to(tab, "Space opens the list")
  expect not tab.is_visible("Workaround")
  tab.click("The list doesn't open.")
  expect tab.is_visible("Workaround") and tab.is_visible("It needs a mouse")
  expect tab.value("Workaround") == "Click  it" and tab.is_checked("It needs a mouse")

  tab.click("Clear this answer")
  tab.click("Nothing happens.")
  expect tab.value("Workaround") == "" and not tab.is_checked("It needs a mouse")
}

test "a double click or a second Enter answers only one check" {
  tab = open_pattern(:links, "/compare")
  tab.double_click("The client's does the same")
  answer_same(tab)
  tab.press("enter")
  expect tab.is_visible("12 of 14 left to answer")
}

test "answers about one pattern aren't taken for another" {
  tab = open_links_at_fifth_check()
  tab.click("Interview")
  choose(tab, ["It has a text field"])
  tab.click("Compare")
  expect tab.is_visible("19 of 19 left to answer")
  tab.back()
  choose(tab, ["No text field"])
  tab.click("Compare")
  expect tab.is_visible("10 of 14 left to answer")
}

test "two tabs can answer in turn, and each keeps the other's answers" {
  first = open_links_at_fifth_check()
  second = open_tab("/compare")
  first.click("Nothing happens.")
  answer_same(second)
  first.type("A note for the report, if you like", "Dead key")
  for tab in [first, second] { expect standings(tab)[4..6] == ["Different", "Same"] }
}

test "two tabs can each give a part of one workaround" {
  first = open_links_at_fifth_check()
  first.click("Nothing happens.")
  second = open_tab("/compare")
  go_back_to(second, "Enter opens the list")
  first.type("Workaround", "Click it.")
  second.click("It needs a mouse")
  for tab in [first, second] {
    expect tab.value("Workaround") == "Click it." and tab.is_checked("It needs a mouse")
  }
}

test "only an Important or Optional check that's answered as different can be ticked" {
  tab = open_pattern(:listbox, "/compare")
  while tab.count(css(".finished")) == 0 {
    (title, need) = (asked(tab), tab.texts(css(".panel .badge"))[0])
    expect not tab.is_visible(acceptable)
    tab.click("Focus ends up somewhere else.")
    expect tab.is_visible(acceptable) == (need != "Essential")
    answer_same(tab)
    go_back_to(tab, title)
    expect not tab.is_visible(acceptable)
    tab.click("Next check")
  }
}

test "a tick outlasts a reload, a note and a workaround, but not another result" {
  tab = open_links_at_fifth_check()
  answer_same(tab)
  tab.click("Nothing happens.")
  expect not tab.is_checked(acceptable)
  tab.click(acceptable)
  tab.type("A note for the report, if you like", "Dead key")
  tab.type("Workaround", "Press Enter.")
  tab.click("It needs a mouse")
  tab.click("Nothing happens.")
  tab.reload()
  go_back_to(tab, "Space opens the list")
  expect tab.is_checked(acceptable)

  tab.click("It does all that, but the page scrolls too.")
  expect tab.is_visible(acceptable) and not tab.is_checked(acceptable)
  tab.click("Nothing happens.")
  expect not tab.is_checked(acceptable) and tab.value("Workaround") == "Press Enter."
}

test "a result that's chosen in one tab removes the tick that was given in another" {
  first = open_links_at_fifth_check()
  answer_same(first)
  first.click("Nothing happens.")
  second = open_tab("/compare")
  go_back_to(second, "Space opens the list")
  first.click(acceptable)
  second.type("A note for the report, if you like", "Dead key")
  for tab in [first, second] { expect tab.is_checked(acceptable) }
  second.click("The list doesn't open.")
  first.type("Workaround", "Press Enter.")
  for tab in [first, second] { expect not tab.is_checked(acceptable) }
}

test "Compare says why a tick doesn't count, once none of a selection list's three keys opens it" {
  tab = open_pattern(:select, "/compare")
  for _ in 0..4 { answer_same(tab) }
  answer_different(tab, "Nothing happens.")
  tab.click("Nothing happens.")
  expect tab.is_visible(acceptable) and not tab.is_visible(css("#acceptable-hint"))
  tab.click("Next check")
  tab.click("Nothing happens.")
  expect tab.attribute(acceptable, "aria-describedby") == "acceptable-hint"
  expect tab.has_text(css("#acceptable-hint"), "as Essential, so a tick counts for nothing.")
}
