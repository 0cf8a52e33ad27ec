// Lemmas about two sums whose terms differ in only a few places.
import ./day { Person }

// If two amounts differ only for some people, their totals over everyone differ by those people's.
pub proof fn only_these_differ(
  people: [Person],
  count: Size,
  before: fn(Int) -> Int,
  after: fn(Int) -> Int,
) {
  require count <= Size.max_items()
  require people.all_distinct(person => person), every person in people { person < count }
  require every person in 0..count { people.has(person) or before(person) == after(person) }
  claim range_list(0, count).sum(before) - range_list(0, count).sum(after)
    == people.sum(person => before(person)) - people.sum(person => after(person))

  lists_differ(people, range_list(0, count).map(before), range_list(0, count).map(after))
}

pub proof fn lists_differ(places: [Int], before: [Int], after: [Int]) {
  require places.all_distinct(at => at), every at in places { 0 <= at < before.size }
  require before.size == after.size,
    every at in 0..before.size { places.has(at) or before[at] == after[at] }
  claim before.sum() - after.sum() == places.sum(at => before[at]) - places.sum(at => after[at])

  if places.last() is some(last) {
    lists_differ(places[..places.size - 1], before.with_item_at(last, after[last]), after)
  }
}
