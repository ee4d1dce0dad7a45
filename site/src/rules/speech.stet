// The specimen's roles and states, as they might be spoken.
import ./control { Control, State }

// Roughly what a screen reader says of the focus. Each has its own words and their own order.
pub fn announcement(control: Control, state: State) -> Text {
  expansion = if state.is_open { "expanded" } else { "collapsed" }
  match (state.focus, control.pattern.family) {
    (:before | :after, _) => "Outside the control"
    (:item(item), _) => announce_item(control, state, item)
    (:control, :menu) => "{control.name}, menu button, {expansion}"
    (:control, :disclosure) => "{control.name}, button, {expansion}"
    (:control, :select) => "{control.name}, combo box, {control.value(state)}, {expansion}"
    (:control, _) if state.text.is_empty() => "{control.name}, editable combo box, {expansion}"
    (:control, _) => "{control.name}, editable combo box, {state.text}, {expansion}"
  }
}

fn announce_item(control: Control, state: State, item: Size) -> Text {
  shown = control.shown_items(state)
  place = "{shown.count(other => other <= item)} of {shown.size}"
  negation = if state.chosen.has(item) { "" } else { "not " }
  description = match control.pattern {
    :action_menu => "menu item, {place}"
    :radio_menu => "radio menu item, {negation}checked, {place}"
    :checkbox_menu => "checkbox menu item, {negation}checked, {place}"
    :links => "link"
    :checkboxes => "checkbox, {negation}checked"
    _ if control.pattern.keeps_choice() => "{negation}selected, {place}"
    else => place
  }

  "{control.items[item]}, {description}"
}
