// Says how a policy's name is shown, and when two would look alike.
import unicode

// As a table prints it, on one line and with U+FFFD for each character that isn't safe to print.
pub fn shown(name: Str) -> Text { unicode.format_table([[name]], []).trim_suffix("\n") }

// Two names are the same if their keys are. Spaces around a name, which kind each space is,
// invisible characters and how its accents were typed don't make it another name.
pub fn key(name: Str) -> Text {
  visible = shown(name).char_list().filter(c => not is_invisible(c))
  spaced = Text.from_chars(visible.map(c => if c.is_space() { ' ' } else { c }))
  unicode.nfc(spaced.trim())
}

// Unicode's own list leaves out the controls for annotations and for hieroglyphs.
fn is_invisible(c: Char) -> Bool {
  unicode.is_default_ignorable(c) or c is '\u{fff9}'..='\u{fffb}' | '\u{13430}'..='\u{1343f}'
}
