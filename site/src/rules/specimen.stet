// A working control. Everything that a person can do to one is a method here.
import ./behavior
import ./control { Control, Spot, State }
import ./keys { Key }

pub type Specimen { pub readonly control: Control, pub readonly state: State }
  claim @control.is_sound(@state)
  // This doesn't lean on `is_sound` or `shows`, so a slip in one of those can't hide the focus.
  claim if @state.focus is :item(item) {
    item < @control.items.size
      and (@state.is_open or @control.pattern.family == :listbox)
      and @control.matches(item, @state.text)
  }

pub fn Specimen.new(control: Control) -> Specimen {
  claim result.control == control and result.state == control.start()

  Specimen { control, state: control.start() }
}

pub fn Specimen.press(edit self, key: Key) {
  claim @control == old @control and @state == behavior.press(old @control, old @state, key)

  // The page has already kept the key from the browser, so a panic here would trap the focus.
  claim never panics
  claim terminates

  @state = behavior.press(@control, @state, key)
}

// The element that has the browser's focus. In a select, a listbox or a combobox that's the control
// itself, which points to its current item with aria-activedescendant.
pub fn Specimen.focused_element(self) -> Spot {
  has_focusable_items = @control.pattern.family is :menu | :disclosure
  if @state.focus is :item(_) and not has_focusable_items { :control } else { @state.focus }
}

// The browser's focus is on this element, however it got there.
pub fn Specimen.focus(edit self, element: Spot) {
  claim if element == old @focused_element() { @state == old @state }
  claim if element is not :item(_) { @focused_element() == element }
  claim never panics

  if element != @focused_element() { @state = behavior.arrive(@control, @state, element) }
}

// Whether the specimen keeps this key from the browser. A text field does its own editing, and Tab
// goes on to the rest of the page from the buttons at each side.
pub fn Specimen.takes(self, key: Key) -> Bool {
  claim if @state.focus == :before and key == :shift_tab { not result }
  claim if @state.focus == :after and key == :tab { not result }

  // Every other Tab goes to `press`, which is what the proofs in access.stet are about.
  claim if key == :tab and @state.focus != :after { result }
  claim if key == :shift_tab and @state.focus != :before { result }

  match (@state.focus, @control.pattern.family) {
    (:before, _) => key is :tab | :enter | :space
    (:after, _) => key is :shift_tab | :enter | :space
    (_, :combobox) => key is not :letter(_) | :space | :home | :end
    (_, :disclosure) => key is :tab | :shift_tab | :enter | :space | :escape
    else => true
  }
}

pub fn Specimen.type_in(edit self, text: Str) {
  if @control.pattern.family == :combobox { @state = behavior.type_in(@control, @state, text) }
}

pub fn Specimen.click_control(edit self) {
  was_open = @state.is_open
  @state = behavior.arrive(@control, @state, :control)
  if not was_open {
    @press(if @control.pattern.family == :combobox { :down } else { :enter })
  }
}

pub fn Specimen.click_item(edit self, item: Size) {
  if not @control.shows(@state, item) { return }
  @state = behavior.arrive(@control, @state, :item(item))
  is_checkbox = @control.pattern.family == :disclosure and @control.pattern.effect == :toggles
  @press(if is_checkbox or @control.pattern.family == :listbox { :space } else { :enter })
}

// Closes the list, as a click somewhere else on the page does.
pub fn Specimen.dismiss(edit self) {
  if @state.is_open { @state = behavior.arrive(@control, @state, :control) }
}
