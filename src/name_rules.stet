// How an element's kind or a set's name may be spelled. Each rule keeps a point's number from being
// taken as part of a name, where it wouldn't be renumbered.
import unicode
import ./fault { Problem }

pub type Spelling =
  | name(Str)
  // The word would be read by eye as several, as in `root,7`, so it's wrong wherever it stands.
  | has_separator(Char)
  // The word isn't UTF-8, or doesn't begin with a letter. It may be a point's number.
  | not_a_name

// A word that begins with a digit is taken for a number, and isn't searched for a separator.
pub fn classify(word: [u8]) -> Spelling {
  (first, _) = word.decode_char(0) else return :not_a_name
  if first.is_digit() { return :not_a_name }
  text = word.utf8() else return :not_a_name
  for c in text[word.skip(0, ordinary)..].chars {
    if looks_like_separator(c) { return :has_separator(c) }
  }

  if unicode.is_letter(first) { :name(text) } else { :not_a_name }
}

// Most names have only these, which are skipped for speed.
const ordinary = ascii_set_where(byte => not looks_like_separator(Char(byte)))

fn looks_like_separator(c: Char) -> Bool {
  if c is ',' | ';' { return true }
  unicode.category(c) is :control | :space_separator | :line_separator | :paragraph_separator
}

// Names the character, with its code if an editor might not show it.
pub fn problem_with(separator: Char) -> Problem {
  code = Int(separator).hex(4).upper_ascii()
  what: LogLine = match separator {
    ',' => "a comma"
    ';' => "a semicolon"
    '\u{a0}' => "a no-break space (U+{code})"
    _ if unicode.category(separator) is :control => "a control character (U+{code})"
    else => "a special space (U+{code})"
  }

  Problem("there's {what} in a kind or a set's name")
}
