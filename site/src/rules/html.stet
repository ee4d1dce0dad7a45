// The specimen's HTML, for a developer to read. It leaves out what's only there for its looks.
import ./control { Control, State }
import ./pattern { Effect }

const line_width = 56

// An attribute whose value is none is left out, and one whose value is empty is written bare.
type Attribute = (Text, Text?)

pub fn html_of(control: Control, state: State) -> Text {
  var lines = opening_lines(control, state)
  lines.push(list_tag(control, state))

  // A closed list is written out too, since a developer needs to see what will be in it.
  for item in control.shown_items(State { ..state, is_open: true }) {
    lines.push("  " + item_element(control, state, item).replace("\n", "\n  "))
  }

  lines.push("</div>")
  lines.join("\n")
}

fn opening_lines(control: Control, state: State) -> List<Text> {
  family = control.pattern.family
  name = element("span", [("id", "name")], control.name)
  opener: List<Attribute> = [
    ("id", "control"),
    ("type", only_if(family is :menu | :disclosure, "button")),
    ("role", only_if(family is :select | :combobox, "combobox")),
    ("tabindex", only_if(family == :select, "0")),
    ("aria-labelledby", only_if(family == :select, "name")),
    ("aria-haspopup", only_if(family == :menu, "menu")),
    ("aria-autocomplete", only_if(family == :combobox, "list")),
    ("aria-expanded", "{state.is_open}"),
    ("aria-controls", "list"),
  ]

  match family {
    :menu | :disclosure => [element("button", opener, control.name)]
    :listbox => [name]
    :select => [name, element("div", opener + [active_item(state)], control.value(state))]
    :combobox => [
      element("label", [("id", "name"), ("for", "control")], control.name),
      tag("input", opener + [active_item(state)]),
    ]
  }
}

fn list_tag(control: Control, state: State) -> Text {
  hidden: Attribute = ("hidden", only_if(not state.is_open, ""))
  of_button: List<Attribute> = [("aria-labelledby", "control"), hidden]
  of_options: List<Attribute> = [
    ("role", "listbox"),
    ("aria-labelledby", "name"),
    ("aria-multiselectable", only_if(control.pattern.effect == :toggles, "true")),
  ]

  attributes: List<Attribute> = match control.pattern.family {
    :menu => [("id", "list"), ("role", "menu")] + of_button
    :disclosure => [("id", "list"), ("role", "group")] + of_button
    :listbox => [("id", "control"), ("tabindex", "0")] + of_options + [active_item(state)]
    :select | :combobox => [("id", "list"), ("tabindex", "-1")] + of_options + [hidden]
  }

  tag("div", attributes)
}

fn item_element(control: Control, state: State, item: Size) -> Text {
  (pattern, label, is_chosen) = (control.pattern, control.items[item], state.chosen.has(item))
  id: Attribute = ("id", "item-{item}")
  match (pattern.family, pattern.effect) {
    (:disclosure, :goes) => element("a", [id, ("href", "…")], label)
    (:disclosure, _) => {
      input = tag("input", [id, ("type", "checkbox"), ("checked", only_if(is_chosen, ""))])
      "<label>{input}\n  {escaped(label)}</label>"
    }
    (:menu, _) => {
      checked: Attribute = ("aria-checked", only_if(pattern.keeps_choice(), "{is_chosen}"))
      element("div", [id, ("role", menu_role(pattern.effect)), ("tabindex", "-1"), checked], label)
    }
    else => {
      is_selected = if pattern.keeps_choice() { is_chosen } else { state.focus == :item(item) }
      element("div", [id, ("role", "option"), ("aria-selected", "{is_selected}")], label)
    }
  }
}

table menu_role(effect: Effect) -> Str {
  :picks   => "menuitemradio"
  :toggles => "menuitemcheckbox"
  else     => "menuitem"
}

fn active_item(state: State) -> Attribute {
  ("aria-activedescendant", if state.focus is :item(item) { "item-{item}" } else { none })
}

fn only_if(condition: Bool, value: Str) -> Text? {
  if condition { value } else { none }
}

fn element(name: Str, attributes: [Attribute], content: Str) -> Text {
  (opening, text) = (tag(name, attributes), escaped(content))
  if opening.size + text.size <= line_width { return "{opening}{text}</{name}>" }
  "{opening}\n  {text}\n</{name}>"
}

// An opening tag, which goes on to a new line when one is full.
fn tag(name: Str, attributes: [Attribute]) -> Text {
  var text = "<{name}", line_start = 0
  for (attribute, value) in attributes {
    given = value else continue
    written = if given.is_empty() { attribute } else { "{attribute}=\"{given}\"" }
    if text.size - line_start + written.size > line_width {
      line_start = text.size
      text += "\n   "
    }

    text += " {written}"
  }

  text + ">"
}

fn escaped(content: Str) -> Text {
  var text = ""
  text.add_html_escaped(content)
  text
}
