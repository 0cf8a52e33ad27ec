test "case, extra spaces and full-width letters are ignored" {
  typed =
    each("LED Lamps", " led  lamps ", "ＬＥＤ\u{3000}ｌａｍｐｓ", "led\tlamps", "led\u{1f}lamps")
  expect key(typed) == "led lamps"
}

test "accents, and whether there's a space at all, still count" {
  (one, other) = each(("Li Na", "Lina"), ("Lü", "Lu"), ("李伟", "李薇"))
  expect key(one) != key(other)
}
