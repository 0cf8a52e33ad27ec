// In a picture of a diary, M is a meeting, a dot is a free slot and a dash is an absence.
fn idle_in(picture: Str) -> Size {
  diary: List<Person?> = picture.bytes.map(mark => if mark == 'M' { some(1) } else { none })
  idle_slots(diary, picture.bytes.map(mark => mark != '-'))
}

test "only free slots between two meetings are idle" {
  expect idle_in(each("", "...", "..M..", ".MM.", "M--M")) == 0
  expect idle_in(each(".M..M.", "M.M.M", "M.-.M")) == 2
}
