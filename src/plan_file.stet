// A plan: a timetable by names and clock times, as JSON that staff can edit.
import json { Json }
import ./hours { Period }
import ./stand { Name, Stand }
import ./timetable { Timetable }

pub data Appointment { buyer: Name, specialist: Name, time: Period }
pub data Plan { meetings: List<Appointment> }

pub Plan is Json { is_saved = true }

// Lists the meetings in the order of the buyers' cards. Names are as the day's file has them and
// not as they're printed, since the � that stands for a control character wouldn't match it.
pub fn Plan.of(stand: Stand, timetable: Timetable) -> Plan {
  slots = stand.slots()
  var meetings = List<Appointment>()
  for person, buyer in stand.buyers {
    for slot, entry in timetable.diaries[person] {
      other = entry else continue
      specialist = stand.specialists[other - stand.buyers.size]
      meetings.push(Appointment {
        buyer: buyer.name,
        specialist: specialist.name,
        time: slots[slot],
      })
    }
  }

  Plan { meetings }
}

pub fn Plan.read(source: [u8]) -> Plan { json.decode_strict<Plan>(source) }
pub fn Plan.written(self) -> Text { json.pretty(json.encode(self)) + "\n" }
