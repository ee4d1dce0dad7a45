// The checks that each pattern should pass. Their results are written out here, and aren't worked
// out by running the specimen, so the claim that the two agree says something.
import unicode
import ./check { Check, CheckId, Goal, Need, follow_on, is_true_of, pressed }
import ./checklist {
  are_complete, are_listed, can_type_to, has_list_to_open, ids_differ, keeps_to_checklist,
  try_opening,
}
import ./control { Control, State }
import ./keys { Key, initial_of }

// They're in the order that they should be asked.
pub fn checks_for(control: Control) -> List<Check> {
  claim never panics
  claim every check in result { is_true_of(control, check) }
  claim keeps_to_checklist(control, result)
  claim follow_on(result, control.start())

  // The way in is Essential, and leads straight to the keys that open the list.
  claim result.size > 0 and result[0].from == control.start() and result[0].need == :essential
  claim if has_list_to_open(control) {
    not result[0].to.is_open and try_opening(control, result, result[0].to)
  }

  // An answer is saved under its check's id, so none can count for two checks.
  claim ids_differ(result)

  entry_checks(control) + match control.pattern.family {
    :menu => menu_checks(control)
    :disclosure => disclosure_checks(control)
    :select => select_checks(control)
    :listbox => listbox_checks(control)
    :combobox => combobox_checks(control)
  }
}

fn entry_checks(control: Control) -> List<Check> {
  claim every check in result { is_true_of(control, check) }
  claim follow_on(result, control.start()) and result.first()?.to == entered(control)
  claim result[0].from == control.start() and result[0].need == :essential
  claim are_listed(control, result, :entry)
  claim are_complete(control, result, :entry)
  claim ids_differ(result)

  (start, inside) = (control.start(), entered(control))
  [
    row(start, :tab, :enters, inside, :essential),
    row(inside, :tab, :passes, left(control), :essential),
    row(left(control), :shift_tab, :returns, inside, :essential),
    row(inside, :shift_tab, :backs_out, start, :essential),
  ]
}

fn menu_checks(control: Control) -> List<Check> {
  require control.pattern.family == :menu
  claim every check in result { is_true_of(control, check) }
  claim follow_on(result, entered(control))
  claim try_opening(control, result, entered(control))
  claim are_listed(control, result, :family)
  claim are_complete(control, result, :family)
  claim ids_differ(result)

  (button, first, second) = (closed(control), on_item(control, 0), on_item(control, 1))
  last = on_item(control, control.last())
  ticked = State { ..second, chosen: [1] }
  opening: List<Check> = [
    row(button, :enter, :opens_at_first, first, :essential),
    row(button, :space, :opens_at_first, first),
    row(button, :down, :opens_at_first, first, :optional),
    row(button, :up, :opens_at_last, last, :optional),
  ]

  using: List<Check> = match control.pattern.effect {
    :runs => [
      row(second, :enter, :runs, State { ..button, done: 1 }, :essential),
      row(second, :space, :runs, State { ..button, done: 1 }, :optional),
    ]
    else => [
      row(second, :enter, :chooses, State { ..button, chosen: [1] }, :essential),
      row(second, :space, :chooses, ticked, :optional),
    ]
  }

  closing: List<Check> = [
    row(first, :escape, :closes, button),
    row(first, :tab, :leaves, left(control), :essential),
  ]

  opening + stepping(control, :down, :up) + wrapping(control) + jumping(control) + using + closing
}

fn disclosure_checks(control: Control) -> List<Check> {
  require control.pattern.family == :disclosure
  claim every check in result { is_true_of(control, check) }
  claim follow_on(result, entered(control))
  claim try_opening(control, result, entered(control))
  claim are_listed(control, result, :family)
  claim are_complete(control, result, :family)
  claim ids_differ(result)

  (button, second) = (closed(control), on_item(control, 1))
  open = State { ..button, is_open: true }
  ticked = State { ..second, chosen: [1] }
  opening: List<Check> = [
    row(button, :enter, :opens, open, :essential),
    row(button, :space, :opens, open),
    row(open, :enter, :closes, button),
    row(open, :tab, :enters_list, on_item(control, 0), :essential),
  ]

  using: List<Check> = match control.pattern.effect {
    :goes => [row(second, :enter, :follows, State { ..button, done: 1 }, :essential)]
    else => [
      row(second, :space, :chooses, ticked, :essential),
      row(ticked, :space, :unchooses, second, :essential),
    ]
  }

  closing: List<Check> = [
    row(second, :escape, :closes, button),
    row(on_item(control, control.last()), :tab, :leaves, left(control), :essential),
  ]

  opening + stepping(control, :tab, :shift_tab) + using + closing
}

fn select_checks(control: Control) -> List<Check> {
  require control.pattern.family == :select
  claim every check in result { is_true_of(control, check) }
  claim follow_on(result, entered(control))
  claim try_opening(control, result, entered(control))
  claim are_listed(control, result, :family)
  claim are_complete(control, result, :family)
  claim ids_differ(result)

  (box, first, second) = (closed(control), on_item(control, 0), on_item(control, 1))
  last = on_item(control, control.last())
  changed = State { ..box, chosen: [1] }
  var opening: List<Check> = [
    row(box, :enter, :opens, first),
    row(box, :space, :opens, first),
    row(box, :down, :opens, first),
    row(box, :end, :opens_at_last, last, :optional),
  ]

  if typing_target(control) is some((item, letter)) {
    opening.push(row(box, :letter(letter), :opens_at_match, on_item(control, item), :optional))
  }

  using: List<Check> = [
    row(last, :down, :stops_at_end, last, :optional),
    row(second, :enter, :chooses, changed, :essential),
    row(second, :space, :chooses, changed),
    row(changed, :down, :reopens, State { ..second, chosen: [1] }),
    row(second, :escape, :cancels, box),
    row(second, :tab, :keeps_choice, State { ..changed, focus: :after }),
  ]

  opening + stepping(control, :down, :up) + jumping(control) + using
}

fn listbox_checks(control: Control) -> List<Check> {
  require control.pattern.family == :listbox
  claim every check in result { is_true_of(control, check) }
  claim follow_on(result, entered(control))
  claim are_listed(control, result, :family)
  claim are_complete(control, result, :family)
  claim ids_differ(result)

  (second, last) = (on_item(control, 1), on_item(control, control.last()))
  ticked = State { ..second, chosen: [1] }
  var using: List<Check> = [row(last, :down, :stops_at_end, last, :optional)]
  if control.pattern.effect == :toggles {
    using.push(row(second, :space, :chooses, ticked, :essential))
    using.push(row(ticked, :space, :unchooses, second, :essential))
  }

  stepping(control, :down, :up) + jumping(control) + using
}

fn combobox_checks(control: Control) -> List<Check> {
  require control.pattern.family == :combobox
  claim every check in result { is_true_of(control, check) }
  claim follow_on(result, entered(control))
  claim if has_list_to_open(control) { try_opening(control, result, entered(control)) }
  claim are_listed(control, result, :family)
  claim are_complete(control, result, :family)
  claim ids_differ(result)

  (field, second) = (closed(control), on_item(control, 1))
  ticked = State { ..second, chosen: [1] }
  opening: List<Check> = [
    row(field, :down, :opens_at_first, on_item(control, 0)),
    row(field, :up, :opens_at_last, on_item(control, control.last()), :optional),
  ]

  using: List<Check> = match control.pattern.effect {
    :runs => [row(second, :enter, :runs, State { ..field, done: 1 }, :essential)]
    :goes => [row(second, :enter, :follows, State { ..field, done: 1 }, :essential)]
    :fills => [row(second, :enter, :chooses, State { ..field, text: control.items[1] }, :essential)]
    else => [
      row(second, :enter, :chooses, ticked, :essential),
      row(ticked, :enter, :unchooses, second),
    ]
  }

  closing: List<Check> = [row(second, :escape, :cancels, field)]
  filtering(control) + opening + stepping(control, :down, :up) + wrapping(control) + using + closing
}

fn filtering(control: Control) -> List<Check> {
  require control.pattern.family == :combobox
  claim every check in result { is_true_of(control, check) }

  (item, letter) = search_target(control) else return []
  field = closed(control)
  typed = State { ..field, text: letter }
  suggesting = State { ..typed, is_open: true }
  on_suggestion = State { ..suggesting, focus: :item(item) }
  accepted = match control.pattern.effect {
    :runs | :goes => State { ..field, done: item }
    :fills => State { ..field, text: control.items[item] }
    else => State { ..on_item(control, item), chosen: [item] }
  }

  [
    row(field, :letter(letter), :filters, suggesting, :essential),
    row(suggesting, :down, :enters_list, on_suggestion, :essential),
    row(on_suggestion, :enter, :accepts, accepted, :essential),
    row(suggesting, :escape, :closes, typed),
    row(typed, :escape, :clears, field, :optional),
    row(suggesting, :tab, :leaves, State { ..typed, focus: :after }, :essential),
  ]
}

// Whether these are the keys that move through the pattern's items.
fn are_stepping_keys(control: Control, forward: Key, back: Key) -> Bool {
  uses_tab = control.pattern.family == :disclosure
  (forward, back) == if uses_tab { (Key.tab, Key.shift_tab) } else { (Key.down, Key.up) }
}

fn stepping(control: Control, forward: Key, back: Key) -> List<Check> {
  proved require are_stepping_keys(control, forward, back)
  claim every check in result { is_true_of(control, check) }
  claim result.size == min(control.items.size, 3)
  claim result[0].id() == CheckId { goal: :next, key: forward }
  claim result[1].id() == CheckId { goal: :previous, key: back }
  claim if result.size > 2 { result[2].goal == :visits_all and result[2].key == forward }

  (first, second) = (on_item(control, 0), on_item(control, 1))
  var checks: List<Check> = [
    row(first, forward, :next, second, :essential),
    row(second, back, :previous, first),
  ]

  times = control.last() - 1
  if times > 0 {
    proof steps_forward(control, forward, back, times)
    last = on_item(control, control.last())
    checks.push(Check { ..row(second, forward, :visits_all, last, :essential), times })
  }

  checks
}

proof fn steps_forward(control: Control, forward: Key, back: Key, times: Size) {
  require are_stepping_keys(control, forward, back) and times < control.last()
  claim pressed(control, on_item(control, 1), forward, times) == on_item(control, 1 + times)

  if times > 0 { steps_forward(control, forward, back, times - 1) }
}

fn wrapping(control: Control) -> List<Check> {
  require control.pattern.family is :menu | :combobox
  claim every check in result { is_true_of(control, check) }

  (first, last) = (on_item(control, 0), on_item(control, control.last()))
  [
    row(last, :down, :wraps_to_first, first, :optional),
    row(first, :up, :wraps_to_last, last, :optional),
  ]
}

fn jumping(control: Control) -> List<Check> {
  require control.pattern.family is :menu | :select | :listbox
  claim every check in result { is_true_of(control, check) }
  claim result.size == if can_type_to(control, 1) { 3 } else { 2 }
  claim result[0].id() == CheckId { goal: :to_last, key: :end }
  claim result[1].id() == CheckId { goal: :to_first, key: :home }
  claim if result.size > 2 { result[2].goal == :jumps and result[2].key is :letter(_) }

  (first, last) = (on_item(control, 0), on_item(control, control.last()))
  var checks: List<Check> = [
    row(first, :end, :to_last, last, :optional),
    row(last, :home, :to_first, first, :optional),
  ]

  if typing_target(control) is some((item, letter)) {
    checks.push(row(first, :letter(letter), :jumps, on_item(control, item), :optional))
  }

  checks
}

// An item to find by typing, and its letter. The second item is the last resort, since a control
// that takes every key for Down Arrow would find that one too.
fn typing_target(control: Control) -> (Size, Text)? {
  claim (result is not none) == can_type_to(control, 1)

  match_from(control, 2) else match_from(control, 1)
}

// What to type in a text field, and the first item that it suggests. A field takes any character,
// even one that needs an input method, so there's always something to type.
fn search_target(control: Control) -> (Size, Text)? {
  claim if result is some((item, letter)) {
    not letter.is_empty() and control.first_match(letter) == item
  }

  claim (result is not none) == control.items.any(label => not label.is_empty())

  if (typing_target(control) else match_from(control, 0)) is some(target) { return target }
  label = try control.items.first_where(label => not label.is_empty())
  letter = unicode.first_graphemes(label, 1)
  (control.first_match(letter) else panic("a label matches its own beginning"), letter)
}

// The first item, at `from` or after it, that no earlier item shares its initial with.
fn match_from(control: Control, from: Size) -> (Size, Text)? {
  claim if result is some((item, letter)) {
    item >= from and not letter.is_empty() and control.first_match(letter) == item
  }

  claim (result is not none) == can_type_to(control, from)

  for item in from..control.items.size {
    letter = initial_of(control.items[item]) else continue
    if control.first_match(letter) == item { return (item, letter) }
  }

  none
}

fn row(from: State, key: Key, goal: Goal, to: State, need: Need = :important) -> Check {
  Check { from, key, goal, to, need }
}

fn entered(control: Control) -> State {
  if control.pattern.has_popup() { closed(control) } else { on_item(control, 0) }
}

fn closed(control: Control) -> State { State { ..control.start(), focus: :control } }

fn left(control: Control) -> State { State { ..control.start(), focus: :after } }

// The focus is on an item, and nothing has been chosen on the way, except in a listbox whose
// selection follows the focus.
fn on_item(control: Control, item: Size) -> State {
  chosen: List<Size> = if control.pattern == :listbox { [item] } else { control.start().chosen }
  State { focus: :item(item), is_open: control.pattern.has_popup(), chosen }
}
