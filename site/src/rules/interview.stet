// The interview, which narrows the patterns down by how the control behaves.
import json { Json }
import ./pattern { Pattern }

pub type Purpose = navigates | commands | sets_value
pub type Typing = no_typing | takes_typing
pub type Amount = nothing | one | several
pub type Showing = pops_up | always_shows

// The questions can be answered in any order, and none means that one hasn't been.
pub data Answers {
  purpose: Purpose? = none,
  typing: Typing? = none,
  amount: Amount? = none,
  showing: Showing? = none,
}

pub Answers is Json

table identify(purpose: Purpose, typing: Typing, amount: Amount, showing: Showing) -> Pattern {
  :navigates  | :no_typing    | _        | _             => :links
  :navigates  | :takes_typing | _        | _             => :page_search
  :commands   | :takes_typing | _        | _             => :command_search
  :commands   | :no_typing    | :nothing | _             => :action_menu
  :commands   | :no_typing    | :one     | _             => :radio_menu
  :commands   | :no_typing    | :several | _             => :checkbox_menu
  :sets_value | :takes_typing | :several | _             => :multi_combobox
  :sets_value | :takes_typing | _        | _             => :autocomplete
  :sets_value | :no_typing    | :several | :pops_up      => :checkboxes
  :sets_value | :no_typing    | :several | :always_shows => :multi_listbox
  :sets_value | :no_typing    | _        | :pops_up      => :select
  :sets_value | :no_typing    | _        | :always_shows => :listbox
}

// The specimen never contradicts what the auditor saw: it has a text field just when the control
// takes typing, and its items go to other pages just when the control's do.
pub proof fn fits_what_was_seen(
  purpose: Purpose,
  typing: Typing,
  amount: Amount,
  showing: Showing,
) {
  spec pattern = identify(purpose, typing, amount, showing)
  claim (pattern.family == :combobox) == (typing == :takes_typing)
  claim (pattern.effect == :goes) == (purpose == :navigates)

  // Unless the auditor is warned, several items can be chosen in it just when they can in the
  // control.
  spec answers = Answers { purpose, typing, amount, showing }
  claim if answers.caveat() is none { (pattern.effect == :toggles) == (amount == :several) }
}

// The answer if there is one, and otherwise all that it could be.
fn still_open<T: Copy + Owned>(answer: T?, all: [T]) -> List<T> {
  if answer is some(given) { [given] } else { all }
}

// The patterns that the unanswered questions could still lead to.
pub fn Answers.candidates(self) -> List<Pattern> {
  var found = Set<Pattern>()
  for purpose in still_open(@purpose, Purpose.all) {
    for typing in still_open(@typing, Typing.all) {
      for amount in still_open(@amount, Amount.all) {
        for showing in still_open(@showing, Showing.all) {
          found.add(identify(purpose, typing, amount, showing))
        }
      }
    }
  }

  Pattern.all.filter(pattern => found.has(pattern))
}

// The pattern, as soon as no further answer could change it.
pub fn Answers.pattern(self) -> Pattern? {
  [only] = @candidates() else return none
  only
}

// The fourth question only tells apart the fields that take no typing.
pub fn Answers.asks_showing(self) -> Bool { @purpose == :sets_value and @typing == :no_typing }

// A warning about answers that don't sit well together.
pub fn Answers.caveat(self) -> Str? {
  match (@purpose, @typing, @amount) {
    (some(:navigates), _, some(:several)) => "Only one page can be open at a time. If several items stay ticked, as filters do, they're really setting a value."
    (some(:sets_value), _, some(:nothing)) => "A field that forgets what was chosen holds no value. This treats it as holding one, but look again at whether its items are really commands."
    (some(:commands), some(:takes_typing), some(:one) | some(:several)) => "A command search doesn't keep anything chosen. If this one does, it may really be setting a value."
    else => none
  }
}

// The answers that someone would give about a well-made control of this pattern.
pub fn Answers.typical_of(pattern: Pattern) -> Answers {
  Answers {
    purpose: match (pattern.family, pattern.effect) {
      (_, :goes) => :navigates
      (_, :runs) | (:menu, _) => :commands
      else => :sets_value
    },
    typing: if pattern.family == :combobox { :takes_typing } else { :no_typing },
    amount: match pattern.effect {
      :runs | :goes => :nothing
      :picks | :fills => :one
      :toggles => :several
    },
    showing: if pattern.has_popup() { :pops_up } else { :always_shows },
  }
}
