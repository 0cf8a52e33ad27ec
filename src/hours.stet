// Times of day, and the periods that slots and opening hours are made of.

pub const minutes_in_day = 24 * 60

// Minutes since midnight.
pub type Time = Int where 0 <= it <= minutes_in_day
pub type SlotMinutes = Int where 1 <= it <= minutes_in_day

// Written as "09:00-12:00".
pub data Period { start: Time, end: Time } where start < end

pub Period is Shown, FromText {
  misfit = "must be a period within one day, such as 09:00-12:00"

  fn text(self) -> Text { "{clock(@start)}-{clock(@end)}" }

  fn read(text: Str) -> Period? {
    (first, second) = text.cut('-')
    start = try read_time(first)
    end = try read_time(try second)
    if start < end { Period { start, end } } else { none }
  }
}

pub fn clock(time: Time) -> Text { "{(time / 60).zero_pad(2)}:{(time % 60).zero_pad(2)}" }

// Unlike std's TimeOfDay, this reads 9:00 and 24:00, and refuses seconds.
fn read_time(text: Str) -> Time? {
  (hour_digits, some(minute_digits)) = text.trim().cut(':') else return none
  if hour_digits.size > 2 or minute_digits.size != 2 { return none }
  hour = try hour_digits.parse_digits(10)
  minute = try minute_digits.parse_digits(10)
  if hour > 24 or minute > 59 { return none }
  Time.of(hour * 60 + minute)
}

// Cuts each period into slots from its start. A remainder that's too short for a slot is unused.
pub fn cut_into_slots(periods: [Period], minutes: SlotMinutes) -> List<Period> {
  var slots = List<Period>()
  for period in periods {
    var start = period.start
    while start + minutes <= period.end {
      slots.push(Period { start, end: start + minutes })
      start += minutes
    }
  }

  slots
}

// The periods may touch, overlap or be in any order.
pub fn cover(periods: [Period], slot: Period) -> Bool {
  for minute in slot.start..slot.end {
    if not periods.any(period => period.start <= minute < period.end) { return false }
  }

  true
}
