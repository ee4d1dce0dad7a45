// The words for states, steps and results. They're all worked out from a check's own states and
// keys, so that the page can't promise one thing while the specimen does another.
import ./check { Check }
import ./control { Control, Spot, State }
import ./graded { Graded }
import ./observation { Outcome }
import ./workarounds { Workaround }

// The first step of every sequence.
pub fn setup(control: Control) -> Text {
  condition = match control.pattern.effect {
    :picks => ", with {quoted(control, 0)} {chosen_word(control)},"
    :toggles => ", with nothing {chosen_word(control)},"
    else => ""
  }

  "Start afresh{condition} and put the focus just before “{control.name}”."
}

pub fn instruction(step: Check) -> Text {
  if step.key is :letter(letter) { return "Type “{letter}”." }
  if step.times == 1 {
    "Press {step.key.label()}."
  } else {
    "Press {step.key.label()} {step.times} times."
  }
}

// The line under a step that's got past by a workaround. Only the report numbers the differences.
pub fn aside(workaround: Workaround, difference: Int? = none) -> Text {
  claim result.ends_with(workaround.text)

  source = difference.map(number => " (difference {number})") else ""
  "In the client's version only{source}: {workaround.text}"
}

pub fn workaround_label(workaround: Workaround) -> Str {
  if workaround.needs_mouse { "Workaround, by mouse" } else { "Workaround" }
}

// A result's title or status, with a word on how it was reached.
pub fn marked(text: Str, row: Graded) -> Text {
  if row.is_after_workaround() { "{text}, after a workaround" } else { text }
}

// A step's words lose nothing: two that read alike press the same key, as many times.
pub proof fn instructions_are_exact(a: Check, b: Check) {
  claim if instruction(a) == instruction(b) { a.key == b.key and a.times == b.times }
}

// An answer is saved under its check's id, and outlasts a change of labels. So it mustn't come to
// stand for a step that the auditor was never given.
pub proof fn an_id_has_one_instruction(a: Check, b: Check) {
  claim if a.id() == b.id() { instruction(a) == instruction(b) }
}

// What should be seen after a check's key, a sentence for each thing to look at.
pub fn expected(control: Control, check: Check) -> List<Text> {
  // A real link leaves the page, so there's nothing else to look at.
  if control.pattern.effect == :goes and check.to.done is some(item) {
    return ["The page for {quoted(control, item)} opens."]
  }

  sentences: List<Text?> = [
    check.to.done.map(item => "{quoted(control, item)} runs."),
    about_choice(control, check),
    about_text(check),
    about_list(control, check),
    about_matches(control, check),
    about_focus(control, check),
  ]

  sentences.filter_map(sentence => sentence)
}

fn about_choice(control: Control, check: Check) -> Text? {
  (before, after, word) = (check.from.chosen, check.to.chosen, chosen_word(control))
  if after.first_where(item => not before.has(item)) is some(item) {
    "{quoted(control, item)} is {word}."
  } else if before.first_where(item => not after.has(item)) is some(item) {
    "{quoted(control, item)} is no longer {word}."
  } else if check.goal != :cancels {
    none
  } else if after.first() is some(item) {
    "{quoted(control, item)} is still {word}."
  } else {
    "Nothing is chosen."
  }
}

fn about_text(check: Check) -> Text? {
  if not check.to.text.is_empty() { return "The field holds “{check.to.text}”." }
  if check.from.text.is_empty() { none } else { "The field is empty." }
}

fn about_list(control: Control, check: Check) -> Text? {
  if not control.pattern.has_popup() { return none }
  list = list_word(control)
  match (check.from.is_open, check.to.is_open) {
    (false, true) => "The {list} opens."
    (true, false) => "The {list} closes."
    (true, true) if check.key is :enter | :space => "The {list} stays open."
    else => none
  }
}

fn about_matches(control: Control, check: Check) -> Text? {
  if check.goal != :filters { return none }
  "It suggests {listed(control.shown_items(check.to).map(item => quoted(control, item)))}."
}

fn about_focus(control: Control, check: Check) -> Text {
  verb = if check.to.focus == check.from.focus { "stays on" } else { "moves to" }
  "Focus {verb} {spot_name(control, check.to.focus)}."
}

// A heading for the checks that begin in this state.
pub fn situation(control: Control, state: State) -> Text {
  var text = match state.focus {
    :before => "Just before the control"
    :after => "Just after the control"
    else => "On {spot_name(control, state.focus)}"
  }

  if state.is_open and state.focus == :control { text += ", with the {list_word(control)} open" }
  if not state.text.is_empty() { text += ", after typing “{state.text}”" }
  has_chosen = state.chosen != control.start().chosen and control.pattern != :listbox
  if has_chosen and state.chosen.first() is some(item) {
    text += ", once {quoted(control, item)} is {chosen_word(control)}"
  }

  text
}

// The ways that the client's version could differ on this check, for the auditor to choose from.
pub fn offered_outcomes(control: Control, check: Check) -> List<Outcome> {
  Outcome.all.filter(outcome => match outcome {
    :same => false
    :nothing => check.from != check.to
    :wrong_list => control.pattern.has_popup() and (check.from.is_open or check.to.is_open)
    :half_opens => not check.from.is_open and check.to.is_open and check.to.focus is :item(_)
    :wrong_result => check.from.focus is :item(_) or check.key is :letter(_)
    :also_scrolls => check.key is :space | :up | :down | :home | :end
    :wrong_focus | :lost_focus | :other => true
  })
}

// What the client's version did on this check.
pub fn actual(control: Control, check: Check, outcome: Outcome) -> Text {
  list = list_word(control)
  match outcome {
    :same => "It does the same as the specimen."
    :nothing => "Nothing happens."
    :wrong_list if not check.to.is_open => "The {list} stays open."
    :wrong_list => if check.from.is_open {
      "The {list} closes."
    } else {
      "The {list} doesn't open."
    }
    :half_opens => "The {list} opens, but no item has the focus."
    :wrong_focus => "Focus ends up somewhere else."
    :lost_focus => "Focus disappears, or jumps to the top of the page."
    :wrong_result => "The wrong thing is chosen, run or shown."
    :also_scrolls => "It does all that, but the page scrolls too."
    :other => "Something else happens."
  }
}

// No result can be taken for another.
pub proof fn results_read_differently(control: Control, check: Check, a: Outcome, b: Outcome) {
  claim if actual(control, check, a) == actual(control, check, b) { a == b }
}

// Joins the parts as in "a, b and c".
pub fn listed(parts: [Text]) -> Text {
  last = parts.last() else return ""
  if parts.size == 1 { last } else { "{parts[..parts.size - 1].join(", ")} and {last}" }
}

fn spot_name(control: Control, spot: Spot) -> Text {
  match (spot, control.pattern.family) {
    (:before, _) => "whatever comes before the control"
    (:after, _) => "whatever comes after the control"
    (:item(item), _) => quoted(control, item)
    (:control, :menu | :disclosure) => "the button"
    (:control, :combobox) => "the text field"
    (:control, _) => "the control"
  }
}

fn quoted(control: Control, item: Size) -> Text { "“{control.items[item]}”" }

fn list_word(control: Control) -> Str {
  if control.pattern.family == :menu { "menu" } else { "list" }
}

fn chosen_word(control: Control) -> Str {
  if control.pattern.family is :menu | :disclosure { "checked" } else { "selected" }
}
