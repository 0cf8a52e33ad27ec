// Times of day, and the periods that slots and opening hours are made of.

pub const minutes_in_day = 24 * 60

// Minutes since midnight.
pub type Time = Int where 0 <= it <= minutes_in_day
pub type SlotMinutes = Int where 1 <= it <= minutes_in_day

// Written as "09:00-12:00".
pub data Period { start: Time, end: Time } where start < end

pub Period is Shown, FromText {
  misfit = "must be a period within one day, such as 09:00-12:00"

  fn text(self) -> Text { "{clock(@start)}-{clock(@end)}" }

  fn read(text: Str) -> Period? {
    (first, second) = text.cut('-')
    start = try read_time(first)
    end = try read_time(try second)
    if start < end { Period { start, end } } else { none }
  }
}

// A time that's given by itself. It's read like either end of a period.
pub data ClockTime { time: Time }

pub ClockTime is Shown, FromText {
  misfit = "must be a time of day, such as 14:05"

  fn text(self) -> Text { clock(@time) }
  fn read(text: Str) -> ClockTime? { ClockTime { time: try read_time(text) } }
}

pub fn clock(time: Time) -> Text { "{(time / 60).zero_pad(2)}:{(time % 60).zero_pad(2)}" }

// Unlike std's TimeOfDay, this reads 9:00 and 24:00, and refuses seconds.
fn read_time(text: Str) -> Time? {
  (hour_digits, some(minute_digits)) = text.trim().cut(':') else return none
  if hour_digits.size > 2 or minute_digits.size != 2 { return none }
  hour = try hour_digits.parse_digits(10)
  minute = try minute_digits.parse_digits(10)
  if hour > 24 or minute > 59 { return none }
  Time.of(hour * 60 + minute)
}

// A period includes the minute that begins at its start, but not the one that begins at its end.
pub spec fn Period.includes(self, minute: Int) -> Bool { @start <= minute < @end }

pub spec fn Period.is_inside(self, outer: Period) -> Bool {
  outer.start <= @start and @end <= outer.end
}

// Each period is over by the time that the next one starts.
pub spec fn are_in_order(periods: [Period]) -> Bool {
  every at in 1..periods.size { periods[at - 1].end <= periods[at].start }
}

pub proof fn never_overlap(periods: [Period], earlier: Int, later: Int) {
  require are_in_order(periods) and 0 <= earlier < later < periods.size
  claim periods[earlier].end <= periods[later].start

  if earlier + 1 < later { never_overlap(periods, earlier, later - 1) }
}

spec fn is_cut_from(periods: [Period], minutes: SlotMinutes, slot: Period) -> Bool {
  slot.end - slot.start == minutes and any period in periods {
    slot.is_inside(period) and (slot.start - period.start) % minutes == 0
  }
}

// Cuts each period into slots from its start. A remainder that's too short for a slot is unused.
pub fn cut_into_slots(periods: [Period], minutes: SlotMinutes) -> List<Period> {
  claim terminates
  claim if are_in_order(periods) { are_in_order(result) }
  claim every slot in result { is_cut_from(periods, minutes, slot) }

  // No slot that would fit is left out.
  claim result.size == periods.sum(period => (period.end - period.start) / minutes)

  var slots = List<Period>()
  for period in periods {
    spec first = slots.size
    var start = period.start
    while start + minutes <= period.end {
      invariant start == period.start + (slots.size - first) * minutes
        and period.start <= start <= period.end
      invariant if are_in_order(periods) {
        are_in_order(slots) and every slot in slots { slot.end <= start }
      }

      slots.push(Period { start, end: start + minutes })
      start += minutes
    }
  }

  slots
}

// The periods may touch, overlap or be in any order.
pub fn cover(periods: [Period], slot: Period) -> Bool {
  claim result == every minute in slot.start..slot.end {
    any period in periods { period.includes(minute) }
  }

  for minute in slot.start..slot.end {
    if not periods.any(period => period.start <= minute < period.end) { return false }
  }

  true
}
