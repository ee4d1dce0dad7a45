// A finished audit of an imaginary shop's "dropdown", which has the faults that they usually do.
import ./audit { Audit }
import ./catalog { checks_for }
import ./check { Check }
import ./interview { Answers }
import ./observation { Observation }

pub fn example_audit() -> Audit {
  claim result.began_as_example

  var audit = Audit {
    place: "The checkout page of an imaginary shop",
    answers: Answers.typical_of(:select),
    name: "Delivery",
    item_lines: "Standard\nExpress\nNext day\nCollect in store",
    began_as_example: true,
  }

  control = audit.control() else panic("these answers identify a selection list")
  for check in checks_for(control) { audit.observe(control.pattern, check.id(), observed(check)) }
  audit
}

fn observed(check: Check) -> Observation {
  match (check.goal, check.key) {
    (:opens, :enter) => Observation { outcome: :other, note: "Enter places the order." }
    (:opens, :down) => Observation { outcome: :also_scrolls }
    (:cancels, _) => Observation { outcome: :wrong_list, note: "Only a click outside closes it." }
    (:chooses, _) => Observation {
      outcome: :lost_focus,
      note: "The list is removed while it has the focus.",
    }
    else => Observation { outcome: :same }
  }
}
