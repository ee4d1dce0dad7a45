// The specimen that's on the page, and the browser's events that drive it.
import ./rules/audit { sample }
import ./rules/check { Check }
import ./rules/control { Spot, State }
import ./rules/keys { Key }
import ./rules/specimen { Specimen }
import ./saved

const trail_length = 8
const replay_pace = 600ms

data Session {
  specimen: Specimen,
  // The latest keys, and the state that the last of them was pressed in.
  trail: List<Key> = [],
  previous: State? = none,
  // Whether the page has been pressing the keys, and not a person.
  is_replay: Bool = false,
}

var latest: Session? = none

// Nothing draws the specimen until there's a control, so the sample is never seen.
live control = saved.control else sample(:action_menu)

// A session ends when the pattern or its labels change.
live session = if @latest is some(latest) and latest.specimen.control == @control {
  latest
} else {
  Session { specimen: Specimen(@control) }
}

pub live specimen = @session.specimen
pub live trail = @session.trail
pub live is_replay = @session.is_replay

// Whether the last key did just what this check is about.
pub fn has_just_shown(check: Check) -> Bool {
  previous = @session.previous else return false
  has_begun_there = if check.times == 1 { previous == check.from } else { previous != check.to }
  has_begun_there and @trail.last() == check.key and @specimen.state == check.to
}

pub fn id_of(spot: Spot) -> HtmlName {
  match spot {
    :before => "specimen-before"
    :control => "specimen-control"
    :item(item) => "specimen-item-{item}"
    :after => "specimen-after"
  }
}

// An item's whole line in the list, which for a checkbox is the label round it.
pub fn row_id(item: Size) -> HtmlName {
  if @control.pattern == :checkboxes { "specimen-row-{item}" } else { id_of(:item(item)) }
}

// Makes a person's change, which takes the specimen over from any replay.
fn change(make_change: fn(edit Session)) {
  var changed = Session { ..@session, is_replay: false }
  make_change(edit changed)
  @latest = changed
}

fn Session.press(edit self, key: Key) {
  @previous = State { ..@specimen.state, done: none }
  @specimen.press(key)
  @trail.push(key)
  if @trail.size > trail_length { _ = @trail.remove(0) }
}

fn move_focus() {
  Window.focus(id_of(@specimen.focused_element()))

  // The browser doesn't scroll to an item that aria-activedescendant names, or to a box's label.
  if @specimen.state.focus is :item(item) { Window.scroll_into_view(row_id(item)) }
}

// Presses the steps' keys from the start. The browser's focus stays where it is.
pub action replay(steps: List<Check>) {
  restart if running

  var played = Session { specimen: Specimen(@control), is_replay: true }
  @latest = played
  for step in steps {
    for _ in 0..step.times {
      await sleep(replay_pace / step.times)
      if not @is_replay { return }
      played.press(step.key)
      @latest = played
    }
  }
}

pub fn reset() { @latest = none }

pub fn start_over() {
  reset()
  move_focus()
}

// Someone who comes in after a replay gets a fresh specimen, so the same keys work for them.
pub fn focused(element: Spot) {
  if @is_replay and element is not :item(_) { reset() }
  change(it => it.specimen.focus(element))
}

pub fn key_pressed(element: Spot, event: KeyEvent) {
  key = Key.from_browser(event.key, event.shift) else return

  // Option and AltGr type letters such as ł, and may come as Alt or Ctrl+Alt. So does a shortcut on
  // a Russian keyboard, so such a key goes to both the specimen and the browser.
  is_shared = event.alt and key is :letter(letter) and not letter.is_ascii()

  // Alt+Down Arrow opens a native select, so people try it here too.
  is_shortcut = event.ctrl or (event.alt and key != :down)
  if event.meta or (is_shortcut and not is_shared) { return }

  // The key goes to the element that really has the focus, even if its focus event was missed.
  focused(element)
  if @specimen.takes(key) {
    if not is_shared { event.prevent_default() }
    if not element.is_inside() and key is :enter | :space { return start_over() }
    change(it => it.press(key))
    move_focus()
  } else if event.in_text_field and key is :home | :end {
    change(it => it.press(key))
  }
}

// One character at the end counts as a key. Any other edit just replaces the text.
pub fn typed(text: Str) {
  added = text.strip_prefix(@specimen.state.text) else ""
  if added.char_count() == 1 and Key.from_browser(added, false) is some(key) {
    change(it => it.press(key))
  } else {
    change(it => it.specimen.type_in(text))
  }
}

pub fn control_clicked() {
  change(it => it.specimen.click_control())
  move_focus()
}

pub fn item_clicked(item: Size) {
  change(it => it.specimen.click_item(item))
  move_focus()
}

pub fn clicked_outside() { change(it => it.specimen.dismiss()) }
