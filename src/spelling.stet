// When two spellings are one name or product.
import unicode

// Ignores case, extra spaces and full-width letters. This has to match `_key` in legacy/booking.py,
// which decides what a request means.
pub fn key(text: Str) -> Text {
  folded = unicode.fold_full(unicode.nfkc(text))
  unicode.split_where(folded, is_space).filter(word => not word.is_empty()).join(" ")
}

// Python also counts ASCII's four separators as spaces.
fn is_space(char: Char) -> Bool { char.is_space() or char is '\u{1c}'..='\u{1f}' }

// Leaves out zero-width spaces, soft hyphens, control characters and the like.
pub fn without_invisible(text: Str) -> Text { unicode.split_where(text, is_invisible).join("") }

fn is_invisible(char: Char) -> Bool {
  unicode.is_default_ignorable(char) or char.is_unsafe_to_print()
}
