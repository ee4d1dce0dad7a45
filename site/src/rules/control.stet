// A control, and the states that its specimen can be in.
import unicode
import ./pattern { Pattern }

// With fewer items there would be nothing to move between.
pub const min_items = 2

pub data Control { pattern: Pattern, name: Text, items: List<Text> } where items.size >= min_items

// Where the focus is. The specimen has a button on each side of the control, as a page would.
pub type Spot = before | control | item(Size) | after

pub data State {
  focus: Spot = :before,
  is_open: Bool = false,
  // The positions of the items that are selected or ticked.
  chosen: List<Size> = [],
  // What's in a combobox's text field.
  text: Text = "",
  // The command that the last key ran, or the link that it followed.
  done: Size? = none,
}

pub fn Spot.is_inside(self) -> Bool { self is :control | :item(_) }

// Every key sequence begins here.
pub fn Control.start(self) -> State {
  State { chosen: if @pattern.effect == :picks { [0] } else { [] } }
}

pub fn Control.last(self) -> Size { @items.size - 1 }

// Whether an item begins with `prefix`, in any case.
pub fn Control.matches(self, item: Size, prefix: Str) -> Bool {
  require item < @items.size

  prefix.is_empty() or unicode.equals_no_case(@items[item].first_bytes(prefix.size), prefix)
}

// The first item that matches, at `from` or after it.
pub fn Control.first_match(self, prefix: Str, from: Size = 0) -> Size? {
  claim if result is some(item) { from <= item < @items.size and @matches(item, prefix) }
  claim every skipped in from..(result else @items.size) { not @matches(skipped, prefix) }

  for item in from..@items.size {
    if @matches(item, prefix) { return item }
  }

  none
}

// The last item that matches, before `limit`.
pub fn Control.last_match(self, prefix: Str, limit: Size) -> Size? {
  require limit <= @items.size
  claim if result is some(item) { item < limit and @matches(item, prefix) }
  claim every later in 0..limit {
    if @matches(later, prefix) { result is some(item) and later <= item }
  }

  for item in reverse 0..limit {
    if @matches(item, prefix) { return item }
  }

  none
}

// Whether the specimen draws this item.
pub fn Control.shows(self, state: State, item: Size) -> Bool {
  item < @items.size and (state.is_open or not @pattern.has_popup()) and @matches(item, state.text)
}

pub fn Control.shown_items(self, state: State) -> List<Size> {
  claim every item: Size { result.has(item) == @shows(state, item) }

  var shown = List<Size>()
  for item in 0..@items.size {
    if @shows(state, item) { shown.push(item) }
  }

  shown
}

// The labels of the items that are chosen.
pub fn Control.value(self, state: State) -> Text {
  state.chosen.map(item => @items[item]).join(", ")
}

// A sound state has its focus on something that's drawn, and leaves no list open behind it.
pub fn Control.is_sound(self, state: State) -> Bool {
  has_sound_focus = match state.focus {
    :before | :after => not state.is_open
    :control => @pattern.has_popup()
    :item(item) => @shows(state, item)
  }

  has_sound_focus
    and state.chosen.all(item => item < @items.size)
    and (state.done else 0) < @items.size
    and (state.text.is_empty() or @pattern.family == :combobox)
}
