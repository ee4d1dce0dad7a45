// The keys that a specimen responds to.
import unicode

pub type Key = tab | shift_tab | enter | space | escape | up | down | home | end | letter(Text)

// The key as it's written in a step.
pub fn Key.label(self) -> Text {
  match self {
    :tab => "Tab"
    :shift_tab => "Shift+Tab"
    :enter => "Enter"
    :space => "Space"
    :escape => "Escape"
    :up => "Up Arrow"
    :down => "Down Arrow"
    :home => "Home"
    :end => "End"
    :letter(letter) => letter
  }
}

// Reads the browser's name for a key. It's none for a key that no specimen uses.
pub fn Key.from_browser(name: Str, has_shift: Bool) -> Key? {
  match name {
    "Tab" => if has_shift { :shift_tab } else { :tab }
    "Enter" => :enter
    " " => :space
    "Escape" => :escape
    "ArrowUp" => :up
    "ArrowDown" => :down
    "Home" => :home
    "End" => :end
    else => if name.char_count() == 1 { Key.letter(name) } else { none }
  }
}

// The key that types a label's first character, if that's a digit or a letter of an alphabet.
// Anything else may need an input method, which only a text field has.
pub fn initial_of(label: Str) -> Text? {
  for first in label.chars {
    is_typable = first.is_digit() or unicode.upper_char(first) != unicode.lower_char(first)
    if not is_typable { return none }

    // A few capitals, such as the Turkish İ, wouldn't be found by their lowercase.
    (capital, small) = ("{first}", "{unicode.lower_char(first)}")
    return if small.size == capital.size { small } else { capital }
  }

  none
}

expect Key.from_browser("Tab", true) == :shift_tab
expect Key.from_browser("é", false) == :letter("é")
expect Key.from_browser("F5", false) is none
expect initial_of("Überblick") == "ü" and initial_of("3 days") == "3"
expect initial_of("東京") is none and initial_of("+ New") is none and initial_of("") is none
