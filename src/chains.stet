// Alternating chains, which are the program's main idea.
//
// Think of people as a graph's vertices, meetings as its edges, and slots as their colors. To move
// a meeting to another slot, whatever its two people have in that slot must move the other way, and
// so on along a chain. Swapping the two slots for the whole chain makes no clash, and leaves
// everyone else alone. fitting.stet does that to make room, and swapping.stet to reduce waiting.
part of timetable

// Nobody is listed twice, and nobody meets an outsider in either slot.
pub spec fn Timetable.is_closed(self, people: [Person], one: Slot, other: Slot) -> Bool {
  one < @day.slot_count
    and other < @day.slot_count
    and people.all_distinct(person => person)
    and every person in people {
      person < @diaries.size
        and @stays_among(people, person, one)
        and @stays_among(people, person, other)
    }
}

spec fn Timetable.stays_among(self, people: [Person], person: Person, slot: Slot) -> Bool {
  if @diaries[person][slot] is some(partner) { people.has(partner) } else { true }
}

// Everyone who is linked to `start` by meetings in these two slots. Each person has at most one
// meeting in each, so they form a path or a ring whose meetings alternate between the slots.
pub fn Timetable.chain(self, start: Person, one: Slot, other: Slot) -> List<Person> {
  require start < @diaries.size and one < @day.slot_count and other < @day.slot_count
  claim result.has(start) and @is_closed(result, one, other)

  // This is the heart of König's theorem. A path that leaves `start` by slot `one` always crosses
  // to the far side by that slot, so it can't reach anyone there who has it free.
  claim if @is_free(start, other) {
    every person in result {
      @day.is_buyer(person) == @day.is_buyer(start) or not @is_free(person, one)
    }
  }

  var people: List<Person> = [start], visited = 0
  while visited < people.size {
    decreases @diaries.size - visited

    // The partners of everyone who has been visited are already listed.
    invariant every at in 0..visited {
      @stays_among(people, people[at], one) and @stays_among(people, people[at], other)
    }

    invariant if @is_free(start, other) {
      every member in people {
        if @day.is_buyer(member) == @day.is_buyer(start) {
          @stays_among(people, member, other)
        } else {
          not @is_free(member, one) and @stays_among(people, member, one)
        }
      }
    }

    proof pigeonhole_in_range(people, member => member, 0, @diaries.size)
    person = people[visited]
    if @diaries[person][one] is some(partner) { people.push_unique(partner) }
    if @diaries[person][other] is some(partner) { people.push_unique(partner) }
    visited += 1
  }

  people
}

pub spec fn Timetable.swap_is_allowed(self, people: [Person], one: Slot, other: Slot) -> Bool {
  every person in people {
    (@diaries[person][one] is none or @day.availability[person][other])
      and (@diaries[person][other] is none or @day.availability[person][one])
      and @standing[person][one] is none
      and @standing[person][other] is none
      and @first_slot <= min(one, other)
  }
}

// False if swapping would move a standing appointment, or move someone's meeting to a time when
// they're away or that has passed.
// It's inline because a crowded day's search is about a tenth slower otherwise.
pub inline fn Timetable.can_swap(self, chain: [Person], one: Slot, other: Slot) -> Bool {
  proved require @is_closed(chain, one, other)
  claim result == @swap_is_allowed(chain, one, other)

  chain.all(
    person => (@is_free(person, one) or @day.is_available(person, other))
      and (@is_free(person, other) or @day.is_available(person, one))
  ) and not @has_fixed(chain, one, other)
}

fn Timetable.has_fixed(self, people: [Person], one: Slot, other: Slot) -> Bool {
  people.any(person => @is_fixed(person, one) or @is_fixed(person, other))
}

spec fn swapped(diary: [Person?], one: Slot, other: Slot) -> [Person?] {
  diary.with_item_at(one, diary[other]).with_item_at(other, diary[one])
}

// Recolors a chain: its meetings in each of the two slots move to the other.
pub fn Timetable.swap(edit self, chain: [Person], one: Slot, other: Slot) {
  proved require @is_closed(chain, one, other) and @swap_is_allowed(chain, one, other)
  claim @rearranges(old self)
  claim every person in 0..@diaries.size {
    @diaries[person]
      == if chain.has(person) {
        swapped((old @diaries)[person], one, other)
      } else {
        (old @diaries)[person]
      }
  }

  claim every limit: Int {
    if one < limit and other < limit and (old self).is_within(limit) { @is_within(limit) }
  }

  for at, member in chain {
    invariant @diaries.size == (old @diaries).size
    invariant every person in 0..@diaries.size {
      @diaries[person]
        == if chain[..at].has(person) {
          swapped((old @diaries)[person], one, other)
        } else {
          (old @diaries)[person]
        }
    }

    @diaries[member].swap(one, other)
  }
}

// The person has the slot free, and so does everyone on the other side who had it free before.
pub spec fn Timetable.has_made_room(self, before: Timetable, person: Person, slot: Slot) -> Bool {
  @is_free(person, slot) and every other in 0..@diaries.size {
    if @day.is_buyer(other) != @day.is_buyer(person) and before.is_free(other, slot) {
      @is_free(other, slot)
    }
  }
}

// Frees a person's slot, by swapping it along their chain with a slot that they have spare.
// Returns false if an absence or a standing appointment prevents that.
pub fn Timetable.vacate(edit self, person: Person, slot: Slot, spare: Slot) -> Bool {
  proved require person < @diaries.size and spare < @day.slot_count and @is_free(person, spare)
  claim @rearranges(old self)
  claim if result { @has_made_room(old self, person, slot) } else { identical(self, old self) }
  claim if @is_unrestricted() and @first_slot <= min(slot, spare) { result }
  claim every limit: Int {
    if slot < limit and spare < limit and (old self).is_within(limit) { @is_within(limit) }
  }

  chain = @chain(person, slot, spare)
  if not @can_swap(chain, slot, spare) { return false }
  @swap(chain, slot, spare)
  true
}
