import ./samples { blank_controls, shapeless_chars }

test "case, extra spaces and full-width letters are ignored" {
  typed =
    each("LED Lamps", " led  lamps ", "ＬＥＤ\u{3000}ｌａｍｐｓ", "led\tlamps", "led\u{1f}lamps")
  expect key(typed) == "led lamps"
}

test "accents, and whether there's a space at all, still count" {
  (one, other) = each(("Li Na", "Lina"), ("Lü", "Lu"), ("李伟", "李薇"), ("王芳", "王 芳"))
  expect key(one) != key(other)
}

test "a dotless i, a long dash and a backtick still count" {
  (one, other) = each(("Yılmaz", "YILMAZ"), ("a-b", "a\u{2014}b"), ("O'Neil", "O`Neil"))
  expect key(one) != key(other)
}

test "every character without a shape is ignored, wherever it stands" {
  chars = " Zoe\u{308}  Li".char_list()
  at = each(0..=chars.size)
  (start, end) =
    (chars[..at].map(char => "{char}").join(""), chars[at..].map(char => "{char}").join(""))
  for char in shapeless_chars() { expect key("{start}{char}{end}") == "zo\u{eb} li" }
}

test "a tab or a line break counts as a space" {
  for char in "{blank_controls}\u{2028}\u{2029}".chars { expect key("a{char}b") == "a b" }
}
