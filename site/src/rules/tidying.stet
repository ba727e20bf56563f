// Evens out what word processors and mail programs leave in a text, and nobody can see.
import unicode

// Every line of the result ends with LF. Joiners stay, since emoji and some scripts need them.
pub fn tidied(text: Str) -> Text {
  claim result.char_list().filter(is_visible) == text.char_list().filter(is_visible)

  var tidy = "", is_after_return = false
  for char in text.chars {
    match char {
      '\n' => if not is_after_return { tidy.push_char('\n') }
      '\r' | '\u{b}' | '\u{85}' | '\u{2028}' | '\u{2029}' => tidy.push_char('\n')
      '\u{ad}' | '\u{200b}' | '\u{200e}' | '\u{2060}' => {}
      else => tidy.push_char(char)
    }

    is_after_return = char == '\r'
  }

  tidy
}

spec fn is_visible(char: Char) -> Bool {
  not char.is_space() and not unicode.is_default_ignorable(char)
}
