// What the name of a tournament, a town or a trial's policy may hold.

// A request's name has to be printable, but one that's already stored needn't be.
pub type Name = Text where 1 <= it.char_count() <= 60 and not it.is_blank()
pub type NewName = Name where is_printable(it), "can't hold control characters"

// Whether a name has no control character, and nothing that reverses a line or starts a new one.
pub fn is_printable(name: Str) -> Bool {
  claim result == every code in utf8_chars(name) {
    not (code <= 0x1f
      or 0x7f <= code <= 0x9f
      or 0x2028 <= code <= 0x202e
      or 0x2066 <= code <= 0x2069)
  }

  not name.has_controls()
    and not name.char_list().any(c => c is '\u{2028}'..='\u{202e}' | '\u{2066}'..='\u{2069}')
}
