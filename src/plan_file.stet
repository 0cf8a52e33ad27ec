// A plan: a timetable by names and clock times, as JSON that staff can edit.
import json { Json }
import ./day_file { DayFile, Name }
import ./hours { Period }
import ./spelling { name_key }
import ./timetable { Timetable }

pub data Appointment { buyer: Name, specialist: Name, time: Period }
pub data Plan { meetings: List<Appointment> }

pub Plan is Json { is_saved = true }

// It has the names and the time of the meeting in this slot of a buyer's diary.
spec fn Appointment.is_entry(
  self,
  day_file: DayFile,
  timetable: Timetable,
  buyer: Int,
  slot: Int,
) -> Bool {
  timetable.diaries[buyer][slot] is some(other)
    and @buyer == day_file.buyers[buyer].name
    and @specialist == day_file.specialists[other - day_file.buyers.size].name
    and @time == day_file.slots()[slot]
}

spec fn is_booked(appointment: Appointment, day_file: DayFile, timetable: Timetable) -> Bool {
  any buyer in 0..day_file.buyers.size {
    any slot in 0..timetable.day.slot_count {
      appointment.is_entry(day_file, timetable, buyer, slot)
    }
  }
}

spec fn is_listed(
  meetings: [Appointment],
  day_file: DayFile,
  timetable: Timetable,
  buyer: Int,
  slot: Int,
) -> Bool {
  timetable.diaries[buyer][slot] is none
    or any appointment in meetings { appointment.is_entry(day_file, timetable, buyer, slot) }
}

// Lists the meetings in the order of the buyers' cards. Names are as the day's file has them and
// not as they're printed, since the � that stands for a control character wouldn't match it.
pub fn Plan.of(day_file: DayFile, timetable: Timetable) -> Plan {
  require timetable.day.buyer_count == day_file.buyers.size
    and timetable.diaries.size == day_file.buyers.size + day_file.specialists.size
    and timetable.day.slot_count == day_file.slots().size
  claim every appointment in result.meetings { is_booked(appointment, day_file, timetable) }
  claim every buyer in 0..day_file.buyers.size {
    every slot in 0..timetable.day.slot_count {
      is_listed(result.meetings, day_file, timetable, buyer, slot)
    }
  }

  slots = day_file.slots()
  var meetings = List<Appointment>()
  for person, buyer in day_file.buyers {
    for slot, entry in timetable.diaries[person] {
      invariant every appointment in meetings { is_booked(appointment, day_file, timetable) }
      invariant every done in 0..person {
        every each in 0..timetable.day.slot_count {
          is_listed(meetings, day_file, timetable, done, each)
        }
      }

      invariant every done in 0..slot { is_listed(meetings, day_file, timetable, person, done) }

      other = entry else continue
      specialist = day_file.specialists[other - day_file.buyers.size]
      appointment = Appointment {
        buyer: buyer.name,
        specialist: specialist.name,
        time: slots[slot],
      }

      meetings.push(appointment)
    }
  }

  Plan { meetings }
}

pub fn Plan.read(source: [u8]) -> Plan { json.decode_strict<Plan>(source) }
pub fn Plan.written(self) -> Text { json.pretty(json.encode(self)) + "\n" }

// This is the same for two appointments of one buyer with one specialist, however they're spelled.
pub data PairKey { buyer: Text, specialist: Text }

pub fn pair_key(buyer: Str, specialist: Str) -> PairKey {
  PairKey { buyer: name_key(buyer), specialist: name_key(specialist) }
}

pub fn Appointment.pair(self) -> PairKey { pair_key(@buyer, @specialist) }

pub data RepeatedPair { buyer: Text, specialist: Text }

pub RepeatedPair is Shown {
  fn text(self) -> Text { "{@buyer} with {@specialist} is listed twice" }
}

pub spec fn Plan.has_no_repeats(self) -> Bool {
  @meetings.all_distinct(appointment => appointment.pair())
}

pub spec fn Plan.lists(self, pair: PairKey) -> Bool {
  any appointment in @meetings { appointment.pair() == pair }
}

pub spec fn Plan.lists_at(self, pair: PairKey, time: Period) -> Bool {
  any appointment in @meetings { appointment.pair() == pair and appointment.time == time }
}

pub fn Plan.refuse_repeats(self) {
  claim succeeds == @has_no_repeats()

  var seen = Set<PairKey>()
  for at, appointment in @meetings {
    invariant every pair: PairKey {
      seen.has(pair) == any earlier in @meetings[..at] { earlier.pair() == pair }
    }

    invariant @meetings[..at].all_distinct(earlier => earlier.pair())

    if not seen.add(appointment.pair()) {
      fail RepeatedPair { buyer: appointment.buyer, specialist: appointment.specialist }
    }
  }
}

pub fn Plan.times(self) -> Map<PairKey, Period> {
  claim every pair: PairKey { result.has(pair) == @lists(pair) }
  claim every pair, time in result { @lists_at(pair, time) }
  claim if @has_no_repeats() {
    every appointment in @meetings { result.get(appointment.pair()) == appointment.time }
  }

  Map.of(@meetings, appointment => (appointment.pair(), appointment.time))
}
