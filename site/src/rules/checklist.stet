// Which checks each pattern must have, and how much each matters. The catalog is proved to have
// just these, for any labels. The page never reads this list, so a slip in either one is caught.
import ./check { Check, Goal, Need }
import ./control { Control, State }
import ./keys { Key, initial_of }
import ./pattern { Effect, Family }

// It's none where a pattern has no such check.
table need_of(family: Family, effect: Effect, goal: Goal, key: Key) -> Need? {
  _                             | _                            | :enters or :passes               | :tab                      => :essential
  _                             | _                            | :returns or :backs_out           | :shift_tab                => :essential

  :disclosure                   | _                            | :opens                           | :enter                    => :essential
  :disclosure                   | _                            | :opens                           | :space                    => :important
  :disclosure                   | _                            | :closes                          | :enter or :escape         => :important
  :disclosure                   | _                            | :enters_list or :next or :visits_all or :leaves | :tab       => :essential
  :disclosure                   | _                            | :previous                        | :shift_tab                => :important
  :disclosure                   | :goes                        | :follows                         | :enter                    => :essential
  :disclosure                   | :toggles                     | :chooses or :unchooses           | :space                    => :essential
  :disclosure                   | _                            | _                                | _                         => none

  _                             | _                            | :next or :visits_all             | :down                     => :essential
  _                             | _                            | :previous                        | :up                       => :important
  :menu or :select or :listbox  | _                            | :to_first                        | :home                     => :optional
  :menu or :select or :listbox  | _                            | :to_last                         | :end                      => :optional
  :menu or :select or :listbox  | _                            | :jumps                           | :letter(_)                => :optional
  :select or :listbox           | _                            | :stops_at_end                    | :down                     => :optional
  :menu or :combobox            | _                            | :wraps_to_first                  | :down                     => :optional
  :menu or :combobox            | _                            | :wraps_to_last or :opens_at_last | :up                       => :optional
  :menu or :combobox            | _                            | :closes                          | :escape                   => :important
  :menu or :combobox            | _                            | :leaves                          | :tab                      => :essential
  :select or :combobox          | _                            | :cancels                         | :escape                   => :important

  :menu or :combobox            | :runs                        | :runs                            | :enter                    => :essential
  :combobox                     | :goes                        | :follows                         | :enter                    => :essential
  :menu or :select or :combobox | :picks or :toggles or :fills | :chooses                         | :enter                    => :essential

  :menu                         | _                            | :opens_at_first                  | :enter                    => :essential
  :menu                         | _                            | :opens_at_first                  | :space                    => :important
  :menu                         | _                            | :opens_at_first                  | :down                     => :optional
  :menu                         | :runs                        | :runs                            | :space                    => :optional
  :menu                         | :picks or :toggles           | :chooses                         | :space                    => :optional

  :select                       | _                            | :opens                           | :enter or :space or :down => :important
  :select                       | _                            | :opens_at_last                   | :end                      => :optional
  :select                       | _                            | :opens_at_match                  | :letter(_)                => :optional
  :select                       | _                            | :chooses                         | :space                    => :important
  :select                       | _                            | :reopens                         | :down                     => :important
  :select                       | _                            | :keeps_choice                    | :tab                      => :important

  :listbox                      | :toggles                     | :chooses or :unchooses           | :space                    => :essential

  :combobox                     | _                            | :filters                         | :letter(_)                => :essential
  :combobox                     | _                            | :enters_list                     | :down                     => :essential
  :combobox                     | _                            | :accepts                         | :enter                    => :essential
  :combobox                     | _                            | :clears                          | :escape                   => :optional
  :combobox                     | _                            | :opens_at_first                  | :down                     => :important
  :combobox                     | :toggles                     | :unchooses                       | :enter                    => :important

  _                             | _                            | _                                | _                         => none
}

// Whether typing some item's initial finds that item first, at `from` or after it.
pub spec fn can_type_to(control: Control, from: Int) -> Bool {
  any item in from..control.items.size {
    initial_of(control.items[item]) is some(letter) and control.first_match(letter) == item
  }
}

// These are the only reasons to leave a check out.
spec fn labels_allow(control: Control, goal: Goal) -> Bool {
  match (goal, control.pattern.family) {
    (:visits_all, _) => control.items.size > 2
    (:jumps | :opens_at_match, _) => can_type_to(control, 1)
    (:filters | :enters_list | :accepts | :closes | :clears | :leaves, :combobox) =>
      control.items.any(label => not label.is_empty())
    else => true
  }
}

spec fn listed_need(control: Control, goal: Goal, key: Key) -> Need? {
  if not labels_allow(control, goal) { return none }
  need_of(control.pattern.family, control.pattern.effect, goal, key)
}

// The list doesn't say which letter is typed.
spec fn has_check(checks: [Check], goal: Goal, key: Key) -> Bool {
  any check in checks {
    check.goal == goal and (check.key == key or (check.key is :letter(_) and key is :letter(_)))
  }
}

// The checks are just those on the list, and as important as it says.
pub spec fn keeps_to_checklist(control: Control, checks: [Check]) -> Bool {
  (every check in checks { listed_need(control, check.goal, check.key) == check.need })
    and every goal: Goal {
      every key: Key {
        if listed_need(control, goal, key) is not none { has_check(checks, goal, key) }
      }
    }
}

// The catalog is proved in two halves, since the search for a proof of it all at once is too long.
pub type Half = entry | family

spec fn half_of(goal: Goal) -> Half {
  if goal is :enters | :passes | :returns | :backs_out { :entry } else { :family }
}

pub spec fn are_listed(control: Control, checks: [Check], half: Half) -> Bool {
  every check in checks {
    half_of(check.goal) == half and listed_need(control, check.goal, check.key) == check.need
  }
}

pub spec fn are_complete(control: Control, checks: [Check], half: Half) -> Bool {
  every goal: Goal {
    every key: Key {
      if half_of(goal) == half and listed_need(control, goal, key) is not none {
        has_check(checks, goal, key)
      }
    }
  }
}

pub spec fn ids_differ(checks: [Check]) -> Bool { checks.all_distinct(check => check.id()) }

// A text field is opened by typing, which takes a label to type.
pub spec fn has_list_to_open(control: Control) -> Bool {
  control.pattern.has_popup() and control.items.any(label => not label.is_empty())
}

// From this state, an Essential check opens the list, or else each of a selection list's keys does.
pub spec fn try_opening(control: Control, checks: [Check], from: State) -> Bool {
  if control.pattern.family == :select {
    opens_by(checks, from, :enter)
      and opens_by(checks, from, :space)
      and opens_by(checks, from, :down)
      and every check in checks {
        if check.goal == :opens { check.from == from and check.to.is_open }
      }
  } else {
    any check in checks {
      check.from == from and check.to.is_open and check.need == :essential
    }
  }
}

spec fn opens_by(checks: [Check], from: State, key: Key) -> Bool {
  any check in checks {
    check.from == from and check.to.is_open and check.goal == :opens and check.key == key
  }
}
