// All that the auditor has said about one control. This is what the browser saves.
import json { Json }
import unicode
import ./check { CheckId }
import ./control { Control, min_items }
import ./interview { Answers }
import ./observation { Observation, Seen }
import ./pattern { Pattern }
import ./typed_text { single_line }

pub data Audit {
  // The client's own word for the control.
  nickname: Text = "",
  // Where the control can be found, such as a page's address.
  place: Text = "",
  answers: Answers = Answers {},
  name: Text = "",
  // The control's items as they were typed, one to a line.
  item_lines: Text = "",
  // Each pattern has its own observations, since "the same as the specimen" only holds for one.
  observations: Map<Pattern, Seen> = Map(),
  // Any of the observations may be the example's, which nobody saw.
  began_as_example: Bool = false,
}

pub Audit is Json

pub fn Audit.clients_word(self) -> Text { or_default(@nickname, "dropdown") }

// The items that were typed, without blank lines. A repeat is left out too, since a step that named
// it could mean either one.
pub fn Audit.items(self) -> List<Text> {
  claim every item in result { not item.is_empty() }

  var items = List<Text>()
  for line in @item_lines.lines() {
    // A label that's copied from a page may begin with an icon's glyph or a direction mark, which
    // nobody would type to find it.
    item = single_line(unicode.split_prefix_where(line, is_unseen).1)
    if not item.is_empty() and not items.has(item) { items.push(item) }
  }

  items
}

fn is_unseen(character: Char) -> Bool {
  character == ' ' or not unicode.is_printable(character) or unicode.is_default_ignorable(character)
}

fn Audit.has_own_name(self) -> Bool { not single_line(@name).is_empty() }

pub fn Audit.has_own_items(self) -> Bool { @items().size >= min_items }

// The control that was identified, with sample labels wherever the client's haven't been given.
pub fn Audit.control(self) -> Control? {
  usual = sample(try @answers.pattern())
  items = @items()
  Control {
    pattern: usual.pattern,
    name: or_default(@name, usual.name),
    items: if items.size >= min_items { items } else { usual.items },
  }
}

// Which of the control's labels are samples.
pub type Samples = name_only | items_only | name_and_items

// This is none if the auditor gave both the name and the items.
pub fn Audit.samples(self) -> Samples? {
  // It owns up to each label that the auditor didn't type, and to no other.
  claim if @control() is some(control) {
    (result is some(:name_only | :name_and_items)) == (control.name != single_line(@name))
      and (result is some(:items_only | :name_and_items)) == (control.items != @items())
  }

  match (@has_own_name(), @has_own_items()) {
    (true, true) => none
    (true, false) => :items_only
    (false, true) => :name_only
    (false, false) => :name_and_items
  }
}

pub fn Audit.seen(self, pattern: Pattern) -> Seen { @observations.get(pattern) else Map() }

// Records what the client's version did, or with none, forgets it.
pub fn Audit.observe(edit self, pattern: Pattern, id: CheckId, observation: Observation?) {
  claim @began_as_example == old @began_as_example
  claim @seen(pattern).get(id) == observation
  claim every other: CheckId {
    if other != id {
      @seen(pattern).get(other) == (old self).seen(pattern).get(other)
    }
  }

  claim every other: Pattern {
    if other != pattern { @seen(other) == (old self).seen(other) }
  }

  edit seen = @observations.get_or_insert(pattern, Map())
  if observation is some(given) { seen[id] = given } else { _ = seen.swap_remove(id) }
}

// Only this makes the example into an audit of the auditor's own.
pub fn Audit.clear_observations(edit self) {
  claim every pattern: Pattern { @seen(pattern).is_empty() }
  claim identical(self, Audit { ..old self, observations: @observations, began_as_example: false })

  @observations = Map()
  @began_as_example = false
}

fn or_default(text: Str, default: Str) -> Text {
  line = single_line(text)
  if line.is_empty() { default } else { line }
}

pub fn sample(pattern: Pattern) -> Control {
  (name, items) = sample_labels(pattern)
  Control { pattern, name, items }
}

table sample_labels(pattern: Pattern) -> (Text, List<Text>) {
  :action_menu    => ("Actions", ["Rename", "Duplicate", "Move to folder", "Archive"])
  :radio_menu     => ("Sort by", ["Newest", "Oldest", "Price", "Rating"])
  :checkbox_menu  => ("View", ["Ruler", "Grid lines", "Comments", "Word count"])
  :links          => ("Products", ["Overview", "Pricing", "Customers", "Documentation"])
  :select         => ("Delivery", ["Standard", "Express", "Next day", "Collect in store"])
  :checkboxes     => ("Dietary needs", ["Vegetarian", "Gluten free", "Halal", "Nut free"])
  :listbox        => ("Typeface", ["Baskerville", "Futura", "Garamond", "Optima"])
  :multi_listbox  => ("Toppings", ["Olives", "Peppers", "Mushrooms", "Artichokes"])
  :autocomplete   => ("City", ["Accra", "Berlin", "Lagos", "Lima", "Oslo"])
  :multi_combobox => ("Labels", ["Bug", "Design", "Performance", "Privacy", "Research"])
  :command_search => ("Find a command", ["New file", "Open recent", "Save", "Share", "Zoom in"])
  :page_search    => ("Search the help", ["Billing", "Delivery", "Refunds", "Returns", "Warranty"])
}
