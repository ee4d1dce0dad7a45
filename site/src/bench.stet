// The specimen that's on the page, and the browser's events that drive it.
import ./rules/audit { sample }
import ./rules/control { Spot }
import ./rules/keys { Key }
import ./rules/specimen { Specimen }
import ./saved

const trail_length = 8

// `trail` has the latest keys.
data Session { specimen: Specimen, trail: List<Key> = [] }

var latest: Session? = none

// Nothing draws the specimen until there's a control, so the sample is never seen.
live control = saved.control else sample(:action_menu)

// A session ends when the pattern or its labels change.
live session = if @latest is some(latest) and latest.specimen.control == @control {
  latest
} else {
  Session { specimen: Specimen(@control) }
}

pub live specimen = @session.specimen
pub live trail = @session.trail

pub fn id_of(spot: Spot) -> HtmlName {
  match spot {
    :before => "specimen-before"
    :control => "specimen-control"
    :item(item) => "specimen-item-{item}"
    :after => "specimen-after"
  }
}

fn change(make_change: fn(edit Session)) {
  var changed = copy @session
  make_change(edit changed)
  @latest = changed
}

fn Session.press(edit self, key: Key) {
  @specimen.press(key)
  @trail.push(key)
  if @trail.size > trail_length { _ = @trail.remove(0) }
}

fn move_focus() { Window.focus(id_of(@specimen.focused_element())) }

pub fn reset() { @latest = none }

pub fn start_over() {
  reset()
  move_focus()
}

pub fn focused(element: Spot) { change(it => it.specimen.focus(element)) }

pub fn key_pressed(element: Spot, event: KeyEvent) {
  // Alt+Down Arrow opens a native select, so people try it here too.
  if event.ctrl or event.meta or (event.alt and event.key != "ArrowDown") { return }
  key = Key.from_browser(event.key, event.shift) else return

  // The key goes to the element that really has the focus, even if its focus event was missed.
  focused(element)
  if @specimen.takes(key) {
    event.prevent_default()
    if not element.is_inside() and key is :enter | :space { return start_over() }
    change(it => it.press(key))
    move_focus()
  } else if event.in_text_field and key is :home | :end {
    change(it => it.press(key))
  }
}

// One character at the end counts as a key. Any other edit just replaces the text.
pub fn typed(text: Str) {
  added = text.strip_prefix(@specimen.state.text) else ""
  if added.char_count() == 1 and Key.from_browser(added, false) is some(key) {
    change(it => it.press(key))
  } else {
    change(it => it.specimen.type_in(text))
  }
}

pub fn control_clicked() {
  change(it => it.specimen.click_control())
  move_focus()
}

pub fn item_clicked(item: Size) {
  change(it => it.specimen.click_item(item))
  move_focus()
}

pub fn clicked_outside() { change(it => it.specimen.dismiss()) }
