// Which ways of writing a farmer's name are the same name.
import unicode
import ./amounts { Words }

const braille_blank = '\u{2800}'

// Text as a reader sees it: with one ordinary space for each gap, and nothing that doesn't show.
pub fn as_seen(text: Str) -> Text {
  var seen = "", is_in_gap = false
  for letter in text.chars {
    if letter.is_space() or letter == braille_blank {
      if not is_in_gap { seen.push(' ') }
      is_in_gap = true
    } else if shows(letter) {
      seen.push_char(letter)
      is_in_gap = false
    }
  }

  seen
}

fn shows(letter: Char) -> Bool {
  is_placeholder = letter is '\u{fff9}'..='\u{fffc}'
  not (unicode.is_default_ignorable(letter)
    or unicode.category(letter) == :control
    or is_placeholder)
}

// The name that's recorded for what was typed or pasted, or none if nothing in that shows.
pub fn read_name(typed: Str) -> Words? { Words.of(as_seen(typed).trim()) }

// What told names apart before an edition that `sees_names`. It ignores only capitals and ordinary
// spacing.
pub fn old_name_key(name: Str) -> Text { unicode.name_key(name).words().list().join(" ") }

// What tells them apart now. It's made from the old key, so it never parts two that were the same.
pub fn name_key(name: Str) -> Text { old_name_key(as_seen(old_name_key(name))) }
