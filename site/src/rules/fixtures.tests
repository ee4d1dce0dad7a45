// The controls, answers and audits that the tests share.
import random
import ./audit { Audit }
import ./catalog { checks_for }
import ./control { Control }
import ./interview { Answers }
import ./observation { Observation, Outcome, Seen }
import ./pattern { Pattern }

pub fn fruit(pattern: Pattern) -> Control {
  Control { pattern, name: "Fruit", items: ["Apple", "Banana", "Cherry", "blueberry"] }
}

// Every check was seen to match, except those with these titles, where nothing happened.
pub fn all_same_but(control: Control, failures: [Str]) -> Seen {
  Map.of(checks_for(control), check => {
    outcome: Outcome = if failures.has(check.title()) { :nothing } else { :same }
    (check.id(), Observation { outcome })
  })
}

// Any mix of answers, each with its own workaround or a blank one. The way in is never a dead end,
// or many runs would reach nothing.
pub fn random_answers(control: Control, seed: u32) -> Seen {
  var dice = random.new(seed)
  var seen: Seen = Map()
  outcomes = [Outcome.same, :same, :also_scrolls, :nothing, :wrong_focus, :other]
  for i, check in checks_for(control) {
    if i > 0 and dice.below(12) == 0 { continue }
    seen[check.id()] = Observation {
      outcome: outcomes[dice.below(outcomes.size)],
      workaround: if i > 0 and dice.below(3) == 0 { " " } else { "Do <b> *{i}*" },
      needs_mouse: dice.below(3) == 0,
    }
  }

  seen
}

// A page that also scrolls is a difference that blocks nothing, so the report has every check.
pub fn differing_everywhere(pattern: Pattern, items: [Text]) -> Audit {
  var audit = Audit { answers: Answers.typical_of(pattern), item_lines: items.join("\n") }
  for check in checks_for(audit.control() else panic("typical answers identify a pattern")) {
    audit.observe(pattern, check.id(), Observation { outcome: :also_scrolls })
  }

  audit
}
