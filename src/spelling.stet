// When two spellings are one name or product.
import codec
import unicode

// A request matches a product or a name if their keys are the same. A key ignores case, extra
// spaces, full-width letters, kinds of apostrophe and hyphen, and invisible characters. Those go
// first, since one could keep an accent from joining its letter.
pub fn key(text: Str) -> Text {
  folded = with_plain_marks(unicode.fold_full(unicode.nfkc(without_invisible(text))))
  unicode.split_where(folded, is_space).filter(word => not word.is_empty()).join(" ")
}

// Two names, in the day's file or in a plan, are one person's if this is the same for both. It
// ignores all that `key` does, and also the case of a few accented Greek letters.
pub fn name_key(name: Str) -> Text { unicode.name_key(key(name)) }

// What the old module is given in place of a text. It would fold even a key again, by its own
// version of Unicode, and could come to another answer. It can't mistake hex digits.
pub fn code(text: Str) -> Text { codec.hex(key(text)) }

// ASCII's four separators count as spaces, as they do in Python.
fn is_space(char: Char) -> Bool { char.is_space() or char is '\u{1c}'..='\u{1f}' }

fn with_plain_marks(text: Str) -> Text {
  var plain = ""
  for char in text.chars { plain.push_char(plain_mark(char)) }
  plain
}

fn plain_mark(char: Char) -> Char {
  match char {
    '\u{2018}' | '\u{2019}' | '\u{2bc}' => '\''
    '\u{2010}' | '\u{2011}' | '\u{2013}' => '-'
    else => char
  }
}

// Leaves out zero-width spaces, soft hyphens, control characters and the like.
fn without_invisible(text: Str) -> Text { unicode.split_where(text, is_invisible).join("") }

fn is_invisible(char: Char) -> Bool {
  (unicode.is_default_ignorable(char) or char.is_unsafe_to_print()) and not is_space(char)
}
