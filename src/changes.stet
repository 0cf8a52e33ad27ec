// The differences between two plans.
import ./hours { Period }
import ./plan_file { Appointment, Plan }
import ./spelling { name_key }

pub data Move { from: Period, to: Appointment }

// Cancelled appointments are in the earlier plan's order and spelling, and the rest in the later's.
pub data Changes { cancelled: List<Appointment>, moved: List<Move>, added: List<Appointment> }

pub fn Changes.between(earlier: Plan, later: Plan) -> Changes {
  proved require earlier.has_no_repeats()
  claim result.cancelled == earlier.meetings.filter(each => not later.lists(each.pair()))
  claim result.added == later.meetings.filter(each => not earlier.lists(each.pair()))
  claim every move in result.moved {
    earlier.lists_at(move.to.pair(), move.from)
      and later.meetings.has(move.to)
      and move.from != move.to.time
  }

  claim every was in earlier.meetings {
    every to in later.meetings {
      if was.pair() == to.pair() and was.time != to.time {
        result.moved.has(Move { from: was.time, to })
      }
    }
  }

  old_times = earlier.times()
  new_times = later.times()
  proof filter_same(
    earlier.meetings,
    each => not new_times.has(each.pair()),
    each => not later.lists(each.pair()),
  )
  proof filter_same(
    later.meetings,
    each => not old_times.has(each.pair()),
    each => not earlier.lists(each.pair()),
  )
  Changes {
    cancelled: earlier.meetings.filter(appointment => not new_times.has(appointment.pair())),
    moved: later.meetings.filter_map(to => {
      from = try old_times.get(to.pair())
      if from != to.time { Move { from, to } } else { none }
    }),
    added: later.meetings.filter(appointment => not old_times.has(appointment.pair())),
  }
}

pub fn Changes.appointments(self) -> List<Appointment> {
  @cancelled + @moved.map(move => move.to) + @added
}

// Those of these people whom a change names, in either role.
pub fn Changes.affected(self, names: [Text]) -> List<Text> {
  var named = Set<Text>()
  for appointment in @appointments() {
    named.add(name_key(appointment.buyer))
    named.add(name_key(appointment.specialist))
  }

  names.filter(name => named.has(name_key(name)))
}
