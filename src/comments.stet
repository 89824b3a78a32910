// Tells a line that's commented out from a note.
import unicode

// Returns whether the comment counts as a line that begins with this keyword.
pub fn counts_as(comment: Str, keyword: Str) -> Bool {
  if first_word(comment) == keyword { return comment.has(',') }

  parts = comment.split(',').list()
  at = parts.find_where(part => has_word(part, keyword)) else return false
  parts[at + 1..].any(begins_with_digit)
}

fn first_word(comment: Str) -> Str {
  text = unicode.trim_where(comment, char => char == '#' or is_space(char))
  unicode.split_prefix_where(text, char => not is_space(char)).0
}

fn has_word(text: Str, keyword: Str) -> Bool {
  unicode.split_where(text, char => not is_in_word(char)).any(word => word.lower_ascii() == keyword)
}

fn begins_with_digit(text: Str) -> Bool {
  unicode.trim_where(text, is_space).get(0) is some(byte) and byte.is_digit()
}

// An accent may be typed as a mark of its own.
fn is_in_word(char: Char) -> Bool {
  unicode.is_letter(char) or unicode.is_digit(char) or unicode.category(char) is :nonspacing_mark
}

// Unicode's white space leaves out the two spaces that have no width.
fn is_space(char: Char) -> Bool { char.is_space() or char is '\u{200b}' | '\u{feff}' }
