// A plan: a timetable by names and clock times, as JSON that staff can edit.
import json { Json }
import ./hours { Period }
import ./stand { Name, Stand, name_key }
import ./timetable { Timetable }

pub data Appointment { buyer: Name, specialist: Name, time: Period }
pub data Plan { meetings: List<Appointment> }

pub Plan is Json { is_saved = true }

// Lists the meetings in the order of the buyers' cards. Names are as the day's file has them and
// not as they're printed, since the � that stands for a control character wouldn't match it.
pub fn Plan.of(stand: Stand, timetable: Timetable) -> Plan {
  slots = stand.slots()
  var meetings = List<Appointment>()
  for person, buyer in stand.buyers {
    for slot, entry in timetable.diaries[person] {
      other = entry else continue
      specialist = stand.specialists[other - stand.buyers.size]
      meetings.push(Appointment {
        buyer: buyer.name,
        specialist: specialist.name,
        time: slots[slot],
      })
    }
  }

  Plan { meetings }
}

pub fn Plan.read(source: [u8]) -> Plan { json.decode_strict<Plan>(source) }
pub fn Plan.written(self) -> Text { json.pretty(json.encode(self)) + "\n" }

// This is the same for two appointments of one buyer with one specialist, however they're spelled.
pub data PairKey { buyer: Text, specialist: Text }

pub fn pair_key(buyer: Str, specialist: Str) -> PairKey {
  PairKey { buyer: name_key(buyer), specialist: name_key(specialist) }
}

pub fn Appointment.pair(self) -> PairKey { pair_key(@buyer, @specialist) }

pub data RepeatedPair { buyer: Text, specialist: Text }

pub RepeatedPair is Shown {
  fn text(self) -> Text { "{@buyer} with {@specialist} is listed twice" }
}

pub fn Plan.refuse_repeats(self) {
  var seen = Set<PairKey>()
  for appointment in @meetings {
    if not seen.add(appointment.pair()) {
      fail RepeatedPair { buyer: appointment.buyer, specialist: appointment.specialist }
    }
  }
}

pub fn Plan.times(self) -> Map<PairKey, Period> {
  Map.of(@meetings, appointment => (appointment.pair(), appointment.time))
}
