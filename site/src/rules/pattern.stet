// The twelve things that a "dropdown" can turn out to be.
import json { Json }

// Patterns of one family share their roles and the keys that move through them.
pub type Family = menu | disclosure | select | listbox | combobox

// What activating an item does. `fills` copies the item into a text field.
pub type Effect = runs | goes | picks | toggles | fills

pub table Pattern | title: Str              | family: Family | effect: Effect {
  action_menu     | "Menu of commands"      | :menu          | :runs
  radio_menu      | "Menu with one setting" | :menu          | :picks
  checkbox_menu   | "Menu of switches"      | :menu          | :toggles
  links           | "Set of links"          | :disclosure    | :goes
  select          | "Selection list"        | :select        | :picks
  checkboxes      | "Set of checkboxes"     | :disclosure    | :toggles
  listbox         | "Listbox"               | :listbox       | :picks
  multi_listbox   | "Multi-select listbox"  | :listbox       | :toggles
  autocomplete    | "Autocomplete field"    | :combobox      | :fills
  multi_combobox  | "Multi-select combobox" | :combobox      | :toggles
  command_search  | "Command search"        | :combobox      | :runs
  page_search     | "Page search"           | :combobox      | :goes
}

pub Pattern is Json

// Only a listbox shows its items all the time.
pub fn Pattern.has_popup(self) -> Bool { @family != :listbox }

// Whether an item stays marked once it's been chosen.
pub fn Pattern.keeps_choice(self) -> Bool { @effect is :picks | :toggles }

// Why the behavior points to this pattern, and not to its look-alikes.
pub table reason_for(pattern: Pattern) -> Str {
  :action_menu    => "Its items do things and none stays chosen, so it's a button that opens a menu. The arrow keys move through it, and Tab leaves it."
  :radio_menu     => "Its items act at once and one stays marked, so it's a menu of radio items. It isn't a form field, since it holds no value to send."
  :checkbox_menu  => "Its items act at once and each is on or off, so it's a menu of checkbox items. It isn't a form field, since it holds no value to send."
  :links          => "Its items go to other pages, so they're plain links behind a disclosure button. It shouldn't have the role of a menu: Tab moves through it."
  :select         => "It holds one value from a fixed list, as a native select does. In ARIA that's a select-only combobox."
  :checkboxes     => "It holds several values and takes no typing, so it's a group of plain checkboxes behind a disclosure button. Tab moves through it."
  :listbox        => "It holds one value and its options always show, so nothing drops down. It's a single tab stop, and the arrow keys choose."
  :multi_listbox  => "It holds several values and its options always show. It's a single tab stop, where the arrow keys move and Space chooses."
  :autocomplete   => "It's a text field that suggests values, which in ARIA is an editable combobox. Typing still works while the arrow keys move through the list."
  :multi_combobox => "It's a text field that finds values and keeps several, so it's an editable combobox with a multi-select list."
  :command_search => "It takes typing, so it's a combobox and not a menu, even though its items are commands."
  :page_search    => "It takes typing, so it's a combobox and not a set of links, even though its items go to other pages."
}
