import ./catalog { checks_for }
import ./grading { grade }
import ./observation { Outcome }

const menu_audit = Audit { answers: Answers.typical_of(:action_menu) }

test "there's no control until the interview has settled on one" {
  expect Audit { name: "Actions", item_lines: "Cut\nCopy" }.control() is none
}

test "the client's labels are tidied, and blank or repeated items are left out" {
  audit = Audit { ..menu_audit, name: " Edit ", item_lines: "Cut\r\n\n  Paste \t here \nCut\n" }
  expect audit.control()
    == Control { pattern: :action_menu, name: "Edit", items: ["Cut", "Paste here"] }
}

fn can_be_seen(character: Char) -> Bool {
  unicode.is_printable(character)
    and not character.is_space()
    and not unicode.is_default_ignorable(character)
}

test "whatever is pasted, an item begins with something to see, and has only plain spaces" (
  text: Text,
) {
  for item in Audit { item_lines: text }.items() {
    var is_first = true
    for character in item.chars {
      expect can_be_seen(character) or not is_first
      expect character == ' ' or not character.is_space()
      is_first = false
    }
  }
}

test "a character in front of a label is kept just if it can be seen" {
  for code in 0..0x10000 {
    character = Char.of(code) else continue
    expect Audit { item_lines: "{character}Cut" }.items()
      == [if can_be_seen(character) { "{character}Cut" } else { "Cut" }]
  }
}

test "sample labels stand in until there are two items" {
  expect Audit { ..menu_audit, name: " ", item_lines: "Cut\nCut" }.control() == sample(:action_menu)
}

test "what was seen of one pattern says nothing about another" {
  var audit = copy menu_audit
  id = CheckId { goal: :enters, key: :tab }
  audit.observe(:action_menu, id, Observation { outcome: :nothing })
  expect audit.seen(:action_menu).has(id) and audit.seen(:select).is_empty()
  audit.observe(:action_menu, id, none)
  expect audit.seen(:action_menu).is_empty()
}

test "new labels keep the answers, except where they change the letter to type" {
  var audit = Audit { ..menu_audit, item_lines: "Cut\nPaste" }
  for check in checks_for(try audit.control()) {
    audit.observe(:action_menu, check.id(), Observation { outcome: :same })
  }

  audit.item_lines = "Undo\nRedo"
  rows = grade(try audit.control(), audit.seen(:action_menu))
  expect rows.filter(row => row.status() != :same).map(row => (row.check.title(), row.standing))
    == [("Typing “r” jumps to a matching item", :ready)]
}

test "what was seen after two presses of a key isn't reported of five" {
  var audit = copy menu_audit
  for check in checks_for(try audit.control()) {
    outcome: Outcome = if check.times == 2 { :wrong_focus } else { :same }
    audit.observe(:action_menu, check.id(), Observation { outcome })
  }

  audit.item_lines = "Cut\nCopy\nMove\nPaste\nUndo\nRedo\nFind"
  rows = grade(try audit.control(), audit.seen(:action_menu))
  expect rows.filter(row => row.status() != :same).map(row => (row.check.times, row.standing))
    == [(5, :ready)]
}

test "an answer that was saved with no count is for one press" {
  saved = `{"observations":[["select",[[{"goal":"enters","key":"tab"},{"outcome":"same"}]]]]}`
  rows = grade(sample(:select), (try json.try_decode<Audit>(saved)).seen(:select))
  expect rows[0].status() == :same
}

test "any audit reads back as it was saved" (audit: Audit) {
  expect json.try_decode<Audit>(json.encode(audit)) == audit
}
