import random
import ./blame { causes_of }
import ./catalog { checks_for }
import ./check { CheckId }
import ./fixtures { all_same_but, differing_everywhere, fruit, random_answers }
import ./grading { grade }
import ./interview { Answers }
import ./observation { Observation, Outcome }
import ./pattern { Pattern }
import ./reader { Written, accepted_in, differences_in, keys_in, listed_under, rendered }
import ./specimen { Specimen }

// Presses the keys that each difference's words ask for, and returns how many there were.
fn perform_differences(audit: Audit) -> Int {
  control = audit.control() else panic("the audit has a pattern")
  rows = grade(control, audit.seen(control.pattern))
  differences = differences_in(markdown_of(audit, Report(control, rows)))
  for written in differences {
    [check] = rows
        .filter(row => written.heading == "{row.check.title()} ({row.reported_need().label})")
        .map(row => row.check)
      else panic("a heading names one check: {written.heading}")

    var specimen = Specimen(control)
    for key in written.steps.flat_map(step => keys_in(step)) { specimen.press(key) }
    expect specimen.state == check.to
    expect written.setup == wording.setup(control)
    expect written.expected == wording.expected(control, check).join(" ")
  }

  differences.size
}

test "the written steps of every check give its result, in a list of any length" {
  size = each(2, 3, 4, 13)
  audit = differing_everywhere(each(Pattern.all), List.filled_by(size, i => "{i} days"))
  expect perform_differences(audit) == checks_for(try audit.control()).size
}

test "so do steps that type one of Markdown's own signs" {
  sign = each("*", "_", "`", "[", "<", "\\", "#")
  audit = differing_everywhere(:autocomplete, ["{sign}a", "{sign}b"])
  expect perform_differences(audit) == 18

  // The check's title has the sign too, in whichever list it is.
  control = try audit.control()
  title = "Typing “{sign}” suggests the matching items"
  for (heading, seen) in [
    ("Same", all_same_but(control, [])),
    ("Not answered", Map()),
    ("Untested", all_same_but(control, ["Tab moves to the control"])),
  ] {
    markdown = markdown_of(audit, Report(control, grade(control, seen)))
    expect listed_under(markdown, heading).any(line => line.starts_with(title))
  }
}

test "so do the steps that go round any failures, with any labels and notes" (
  pattern: Pattern,
  name: Text,
  items: List<Text>,
  failures: List<(u8, Outcome, Text)>,
) {
  var audit = Audit { ..differing_everywhere(pattern, items), name }
  checks = checks_for(try audit.control())
  for (position, outcome, note) in failures[..min(failures.size, 4)] {
    // The way in is left alone, or most runs would have nothing else to report.
    check = checks[1 + Int(position) % (checks.size - 1)]
    audit.observe(pattern, check.id(), Observation { outcome, note })
  }

  expect perform_differences(audit) > 0
}

test "a written step has the auditor's workaround under it just if its key failed there" (
  seed: u32,
) {
  set_time_limit(120s)
  var audit = Audit { answers: Answers.typical_of(each(Pattern.all)) }
  control = try audit.control()
  (checks, seen) = (checks_for(control), random_answers(control, seed))
  audit.observations[control.pattern] = seen
  differences = differences_in(markdown_of(audit, Report(control, grade(control, seen))))
  expect perform_differences(audit) == differences.size
  for written in differences {
    expect written.is_after_workaround == written.asides.any(line => line is not none)
    var specimen = Specimen(control)
    for i, step in written.steps {
      keys = keys_in(step)
      check = try checks.first_where(other => other.from == specimen.state and other.key == keys[0])
      given = try seen.get(check.id())
      if given.outcome is :same | :also_scrolls or i == written.steps.size - 1 {
        expect written.asides[i] is none
      } else {
        at = try differences.find_where(other => other.heading.starts_with("{check.title()} ("))
        expect written.asides[i]
          == "In the client's version only (difference {at + 1}): {given.workaround}"
      }

      if i == written.steps.size - 1 {
        label = if given.needs_mouse { "Workaround, by mouse" } else { "Workaround" }
        if given.outcome == :also_scrolls or given.workaround.is_blank() {
          expect written.workaround is none
        } else {
          expect written.workaround?.0 == label and written.workaround?.1 == given.workaround
        }
      }

      for key in keys { specimen.press(key) }
    }
  }
}

test "every check is in the Markdown once, and an untested one points to its causes" (
  pattern: Pattern,
  answers: List<(u8, Outcome?)>,
) {
  audit = Audit { answers: Answers.typical_of(pattern) }
  control = try audit.control()
  checks = checks_for(control)
  var seen = all_same_but(control, [])
  for (position, answer) in answers[..min(answers.size, 8)] {
    id = checks[Int(position) % checks.size].id()
    if answer is some(outcome) {
      seen[id] = Observation { outcome }
    } else {
      _ = seen.swap_remove(id)
    }
  }

  rows = grade(control, seen)
  markdown = markdown_of(audit, Report(control, rows))
  failing = differences_in(markdown).map(written => copy written.heading.cut_text(" (").0)
  expect failing.sorted() == titles_with(rows, :different).sorted()
  expect listed_under(markdown, "Same") == titles_with(rows, :same)
  expect listed_under(markdown, "Not answered") == titles_with(rows, :unanswered)

  untested = listed_under(markdown, "Untested")
    .map(line => line.cut_text(". Couldn't be reached, because of "))
  expect untested.map(((title, _)) => copy title) == titles_with(rows, :untested)
  for i, row in rows.filter(row => row.standing == :untested) {
    numbers = (try untested[i].1).words()
      .list()
      .filter_map(word => word.replace(",", "").replace(".", "").to_int())
    expect numbers.map(number => failing[number - 1]).sorted()
      == causes_of(rows, row.check).map(check => check.title()).sorted()
  }
}

fn titles_with(rows: [Graded], status: Status) -> List<Text> {
  rows.filter(row => row.status() == status).map(row => row.check.title())
}

fn title_of(written: Written) -> Text { written.heading.cut_text(" (").0 }

// What the Markdown says of a difference, in the form that `accepted_in` has.
fn as_if_accepted(written: Written) -> List<Text> {
  mark = if written.is_after_workaround { ", after a workaround" } else { "" }
  var entry: List<Text> = ["{title_of(written)}{mark}", "Actual", written.actual]
  if written.note is some(note) { entry += ["Note", note] }
  if written.workaround is some((label, words)) { entry += [label, words] }
  entry
}

// Each untested check's title, and the titles of the checks that it blames, in the usual order.
fn blame_in(markdown: Str, checks: [Check]) -> List<(Text, List<Text>)> {
  numbered = differences_in(markdown).map(written => title_of(written))
  listed_under(markdown, "Untested").map(line => {
    (title, some(reason)) =
      line.cut_text(". Couldn't be reached, because of ") else panic("no reason: {line}")
    by_number = reason.words()
      .list()
      .filter_map(word => word.replace(",", "").replace(".", "").to_int())
      .map(number => numbered[number - 1])
    titles = checks.map(check => check.title())
    (copy title, titles.filter(other => by_number.has(other) or reason.contains("“{other}”")))
  })
}

// The model is the same audit's report with no ticks, as the client reads it.
test "ticks move the differences that aren't Essential to “Accepted”, and change nothing else" (
  seed: u32,
) {
  set_time_limit(120s)
  audit = Audit { answers: Answers.typical_of(each(Pattern.all)) }
  control = try audit.control()
  checks = checks_for(control)
  var seen = random_answers(control, seed), dice = random.new(seed / 2)
  for _, edit given in seen { given.note = ["", " ", "A <p>  *note*"][dice.below(3)] }
  before = markdown_of(audit, Report(control, grade(control, seen)))
  for _, edit given in seen { given.is_acceptable = dice.below(3) > 0 }
  after = markdown_of(audit, Report(control, grade(control, seen)))

  moved = checks
    .filter(check => seen.get(check.id())?.is_acceptable == true)
    .flat_map(check => differences_in(before).filter(written => title_of(written) == check.title()))
    .filter(written => not written.heading.ends_with("(Essential)"))
  expect accepted_in(after) == moved.map(written => as_if_accepted(written))
  expect (after == before) == moved.is_empty()
  expect listed_under(after, "Same") == listed_under(before, "Same")
  expect listed_under(after, "Not answered") == listed_under(before, "Not answered")
  expect blame_in(after, checks) == blame_in(before, checks)

  // The line under a step has that step's new number, or none if it's accepted.
  earlier = differences_in(before)
  kept = earlier.filter(written => not moved.has(written))
  expect differences_in(after) == kept.map(written => Written {
    ..written,
    asides: written.asides.map(line => line.map(words => renumbered(words, earlier, kept))),
  })
}

fn renumbered(line: Str, before: [Written], after: [Written]) -> Text {
  number = line.cut_text("(difference ").1?.cut(')').0.to_int() else panic("no number: {line}")
  label = after.find(before[number - 1]).map(at => " (difference {at + 1})") else ""
  line.replace(" (difference {number})", label)
}

test "with any labels, the report has every kind of check that its pattern has, or says what's missing" (
  endings: List<Text>,
) {
  // Items that all begin alike, or with no letter, are the ones that lose a check.
  (pattern, beginning) = (each(Pattern.all), each("", "A", "東"))
  audit = Audit {
    answers: Answers.typical_of(pattern),
    item_lines: (["1", "2"] + endings).map(ending => "{beginning}{ending}").join("\n"),
  }

  control = try audit.control()
  report = Report(control, grade(control, Map()))

  // With two items, moving to the next has already gone on to the last.
  missing = checks_for(fruit(pattern))
    .map(check => check.goal)
    .filter(goal => not report.rows.any(row => row.check.goal == goal))
    .filter(goal => goal != :visits_all or control.items.size > 2)

  expect missing.all(goal => goal is :jumps | :opens_at_match)
  expect markdown_of(audit, report)
      .contains("Jumping to an item by typing wasn't checked with these labels.")
    == not missing.is_empty()
}

// A byte order mark can't be seen, and is tidied as a space is.
fn without_spaces(text: Str) -> Text {
  var kept = ""
  for character in text.chars {
    if not character.is_space() and character != '\u{feff}' { kept.push_char(character) }
  }

  kept
}

test "a note loses nothing but spaces, whatever is in it and however long it is" (text: Text) {
  note = "It {text} {"and so on ".repeat(each(0, 500))}breaks."
  outcome = each(Outcome.nothing, Outcome.other)
  var audit = Audit { answers: Answers.typical_of(:select) }
  audit.observe(:select, CheckId { goal: :enters, key: :tab }, Observation { outcome, note })
  control = try audit.control()
  written = differences_in(markdown_of(audit, Report(control, grade(control, audit.seen(:select)))))
  shown = if outcome == :other { written[0].actual } else { try written[0].note }
  expect without_spaces(shown) == without_spaces(note)
}

test "a label reads as it was typed, whatever markup is in it" (text: Text) {
  label = single_line(text + each("", "\\*_`[a](b)<i>&amp;~~#"))
  expect rendered(escaped(label)) == label
}

test "a report with every kind of check is written out in full" {
  var audit = Audit {
    answers: Answers.typical_of(:listbox),
    name: "Size_1",
    item_lines: "S*\nS**",
    place: "Cart",
  }

  audit.observe(:listbox, CheckId { goal: :enters, key: :tab }, Observation { outcome: :same })
  for id in [CheckId { goal: :next, key: :down }, CheckId { goal: :to_last, key: :end }] {
    note = if id.key == :down { "It's a  <div>" } else { " " }
    audit.observe(:listbox, id, Observation { outcome: :nothing, note })
  }

  control = try audit.control()
  expect markdown_of(audit, Report(control, grade(control, audit.seen(:listbox)))) == """
    # Keyboard report: Size\\_1

    - **The client calls it:** dropdown
    - **What it is:** Listbox. {reason_for(:listbox)}
    - **Where:** Cart
    - **9 checks:** 1 same, 2 different, 3 untested, 3 not answered
    - **Left out:** Jumping to an item by typing wasn't checked with these labels.

    ## Differences

    ### 1. Fails: Down Arrow moves to the next item (Essential)

    1. Start afresh, with “S\\*” selected, and put the focus just before “Size\\_1”.
    2. Press Tab.
    3. Press Down Arrow.

    **Expected:** “S\\*\\*” is selected. Focus moves to “S\\*\\*”.

    **Actual:** Nothing happens.

    **Note:** It's a \\<div\\>

    It left 3 checks untested.

    ### 2. Fails: End moves to the last item (Optional)

    1. Start afresh, with “S\\*” selected, and put the focus just before “Size\\_1”.
    2. Press Tab.
    3. Press End.

    **Expected:** “S\\*\\*” is selected. Focus moves to “S\\*\\*”.

    **Actual:** Nothing happens.

    It left 3 checks untested.

    ## Untested

    - Up Arrow moves to the previous item. Couldn't be reached, because of differences 1 and 2.
    - Home moves to the first item. Couldn't be reached, because of differences 1 and 2.
    - Down Arrow stops at the last item. Couldn't be reached, because of differences 1 and 2.

    ## Not answered

    - Tab moves on past the control
    - Shift+Tab comes back to the control
    - Shift+Tab moves back out of the control

    ## Same

    - Tab moves to the control

    """
}
