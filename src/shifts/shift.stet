// A shift takes some of one buyer's meetings to free slots. Unlike a chain's swap, it changes no
// other buyer's times. This file makes one, and shifting.stet chooses which to make.
part of timetable

// A buyer's meetings in these slots all go `offset` slots later, or earlier if that's negative.
pub data Shift { buyer: Person, slots: [Slot], offset: Int }

pub fn Shift.destination(self, slot: Slot) -> Slot {
  if @slots.has(slot) { slot + @offset } else { slot }
}

// These are different slots, in each of which the buyer has a meeting that may move.
pub spec fn Timetable.are_movable(self, buyer: Person, slots: [Slot]) -> Bool {
  buyer < @day.buyer_count
    and slots.all_distinct(slot => slot)
    and every slot in slots { slot < @day.slot_count and @is_movable(buyer, slot) }
}

// Each meeting would have a slot before `limit` that hasn't begun, when both people are there and
// have nothing else.
pub spec fn Timetable.has_room(
  self,
  buyer: Person,
  slots: [Slot],
  offset: Int,
  limit: Int,
) -> Bool {
  @are_movable(buyer, slots) and limit <= @day.slot_count and every from in slots {
    to = from + offset
    @first_slot <= to < limit
      and @diaries[buyer][from] is some(specialist)
      and @day.availability[buyer][to]
      and @day.availability[specialist][to]
      and @diaries[specialist][to] is none
      and (@diaries[buyer][to] is none or slots.has(to))
  }
}

pub fn Timetable.can_shift(self, shift: Shift, limit: Size) -> Bool {
  proved require @are_movable(shift.buyer, shift.slots) and limit <= @day.slot_count
  claim result == @has_room(shift.buyer, shift.slots, shift.offset, limit)

  shift.slots.all(from => {
    @first_slot - from <= shift.offset < limit - from
      and @diaries[shift.buyer][from] is some(specialist)
      and @is_free(specialist, from + shift.offset)
      and @day.allows(Meeting { buyer: shift.buyer, specialist }, from + shift.offset)
      and (@is_free(shift.buyer, from + shift.offset) or shift.slots.has(from + shift.offset))
  })
}

pub spec fn shifted(diary: [Person?], slots: [Slot], offset: Int) -> [Person?] {
  range_list(0, diary.size).map(slot => {
    if 0 <= slot - offset < diary.size and slots.has(slot - offset) {
      diary[slot - offset]
    } else if slots.has(slot) {
      none
    } else {
      diary[slot]
    }
  })
}

fn Timetable.diary_after(self, shift: Shift) -> List<Person?> {
  proved require @has_room(shift.buyer, shift.slots, shift.offset, @day.slot_count)
  claim result == shifted(@diaries[shift.buyer], shift.slots, shift.offset)

  before = @diaries[shift.buyer]
  var diary = List<Person?>.filled_by(before.size, slot => if shift.slots.has(slot) {
    none
  } else {
    before[slot]
  })

  for at, from in shift.slots {
    invariant diary.size == before.size and every slot in 0..before.size {
      diary[slot]
        == if 0 <= slot - shift.offset < before.size
            and shift.slots[..at].has(slot - shift.offset) {
              before[slot - shift.offset]
            } else if shift.slots.has(slot) {
              none
            } else {
              before[slot]
            }
    }

    diary[from + shift.offset] = before[from]
  }

  diary
}

pub fn Timetable.shift(edit self, shift: Shift) {
  proved require @has_room(shift.buyer, shift.slots, shift.offset, @day.slot_count)
  claim @rearranges(old self)
  claim every buyer in 0..@day.buyer_count {
    @diaries[buyer]
      == if buyer == shift.buyer {
        shifted((old @diaries)[buyer], shift.slots, shift.offset)
      } else {
        (old @diaries)[buyer]
      }
  }

  claim every limit: Int {
    if (old self).has_room(shift.buyer, shift.slots, shift.offset, limit)
        and (old self).is_within(limit) {
      @is_within(limit)
    }
  }

  diary = @diary_after(shift)
  spec before = @diaries
  for at, from in shift.slots {
    invariant @diaries.size == before.size
      and every each in @diaries { each.size == @day.slot_count }
    invariant every person in 0..before.size {
      (any done in shift.slots[..at] { before[shift.buyer][done] == person })
        or @diaries[person] == before[person]
    }

    invariant every done in shift.slots[..at] {
      before[shift.buyer][done] is some(person)
        and @diaries[person] == swapped(before[person], done, done + shift.offset)
    }

    if @diaries[shift.buyer][from] is some(specialist) {
      @diaries[specialist].swap(from, from + shift.offset)
    }
  }

  @diaries[shift.buyer] = diary
}
