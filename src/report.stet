// The appointment cards, the comparison with the old rule, and the changes to a plan.
import printf
import unicode
import ./changes { Changes }
import ./day { Meeting, Person }
import ./day_file { DayFile }
import ./gaps
import ./hours
import ./outcome { Outcome }
import ./plan_file { Appointment, Plan }
import ./spelling
import ./timetable { Timetable }

// All that a run prints. `later` is the outcome as a plan.
pub fn whole(outcome: Outcome, later: Plan) -> Text {
  claim before cards(day_file, shown, _) { is_of(outcome, day_file, shown) }
  claim before comparison(day_file, before, after) {
    is_of(outcome, day_file, after) and identical(before, outcome.given.before.value)
  }

  claim before Changes.between(from, to) { from == outcome.given.kept and to == later }
  claim before change_list(changed, _) { Changes.between returned changed }
  claim has_each_report(result, outcome)

  given = outcome.given
  var output = cards(given.day_file, outcome.after, given.topics)
  output.add("\n{comparison(given.day_file, given.before, outcome.after)}")
  if given.kept is some(earlier) {
    output.add("\n{change_list(Changes.between(earlier, later), given.day_file.names())}")
  }

  output
}

spec fn is_of(outcome: Outcome, day_file: DayFile, timetable: Timetable) -> Bool {
  day_file == outcome.given.day_file and identical(timetable, outcome.after)
}

spec fn has_each_report(output: Str, outcome: Outcome) -> Bool {
  any cards returned printed {
    any comparison returned compared {
      if outcome.given.kept is none {
        output == "{printed}\n{compared}"
      } else {
        any change_list returned changed { output == "{printed}\n{compared}\n{changed}" }
      }
    }
  }
}

// A card for each buyer and then each specialist, with a blank line between them.
fn cards(day_file: DayFile, timetable: Timetable, topics: Map<Meeting, List<Text>>) -> Text {
  names = day_file.names()
  slots = day_file.slots()
  var all = List<Text>()
  for person, diary in timetable.diaries {
    var rows = List<List<Text>>()
    for slot, entry in diary {
      other = entry else continue
      meeting = Meeting.between(person, other)
      asked = topics.get(meeting) else panic("every meeting has topics")
      subjects = products(asked, names[meeting.specialist])
      rows.push(["  {slots[slot]}", printable(names[other]), printable(subjects)])
    }

    role = if timetable.day.is_buyer(person) { "Buyer" } else { "Specialist" }
    body = if rows.is_empty() { "  No meetings\n" } else { unicode.format_table(rows, []) }
    all.push("{role}: {printable(names[person])}\n{body}")
  }

  all.join("\n")
}

// Text from the file mustn't add a line or reorder one. Direction marks are left out, since they
// were never meant to be seen, and control characters become U+FFFD.
fn printable(text: Str) -> Text {
  printf.replace_control_chars(unicode.split_where(text, is_direction_mark).join(""))
}

fn is_direction_mark(char: Char) -> Bool {
  char.is_unsafe_to_print() and unicode.is_default_ignorable(char)
}

// Leaves out a request for the specialist by name, which the card already shows.
fn products(topics: [Text], specialist: Str) -> Text {
  topics.filter(topic => spelling.key(topic) != spelling.key(specialist)).join(", ")
}

fn comparison(day_file: DayFile, before: Timetable, after: Timetable) -> Text {
  busiest = after.day.heaviest_load().with_noun("meeting")
  "{by_buyer(day_file, before, after)}\n{totals(day_file, before, after)}\nThe busiest person has {busiest}.\n"
}

fn by_buyer(day_file: DayFile, before: Timetable, after: Timetable) -> Text {
  var rows: List<List<Text>> = [["Buyer", "Old finish", "New finish", "Old wait", "New wait"]]
  for person, buyer in day_file.buyers {
    rows.push([
      printable(buyer.name),
      buyer_finish(day_file, before, person),
      buyer_finish(day_file, after, person),
      minutes(day_file, gaps.waiting(before, person)),
      minutes(day_file, gaps.waiting(after, person)),
    ])
  }

  unicode.format_table(rows, [:left, :right, :right, :right, :right])
}

fn totals(day_file: DayFile, before: Timetable, after: Timetable) -> Text {
  rows: List<List<Text>> = [
    ["Whole day", "Old", "New"],
    ["Meetings booked", booked(before), booked(after)],
    ["Slots", "{before.length()}", "{after.length()}"],
    ["Finish", finish(day_file, before.length()), finish(day_file, after.length())],
    [
      "Buyers' waiting",
      minutes(day_file, gaps.total_waiting(before)),
      minutes(day_file, gaps.total_waiting(after)),
    ],
  ]

  unicode.format_table(rows, [:left, :right, :right])
}

fn booked(timetable: Timetable) -> Text {
  requested = timetable.day.meetings.size
  "{requested - timetable.unbooked().size} of {requested}"
}

// A buyer who is left without a meeting hasn't finished, so no time is shown for them.
fn buyer_finish(day_file: DayFile, timetable: Timetable, buyer: Person) -> Text {
  diary = timetable.diaries[buyer]
  missed = timetable.day.load(buyer) - diary.count(entry => entry is not none)
  if missed > 0 { return "{missed} unbooked" }
  finish(day_file, diary.find_last_where(entry => entry is not none).map(last => last + 1) else 0)
}

// The time at which the first `length` slots are over.
fn finish(day_file: DayFile, length: Size) -> Text {
  if length == 0 { "-" } else { hours.clock(day_file.slots()[length - 1].end) }
}

fn minutes(day_file: DayFile, slots: Int) -> Text { "{slots * day_file.slot_minutes} min" }

// `names` has everyone with a card, in the cards' order.
fn change_list(changed: Changes, names: [Text]) -> Text {
  var lines = changed.cancelled.map(each => "Cancelled: {who(each)}, {each.time}\n")
    + changed.moved.map(move => "Moved: {who(move.to)}, {move.from} to {move.to.time}\n")
    + changed.added.map(each => "New: {who(each)}, {each.time}\n")
  if lines.is_empty() { return "No changes.\n" }

  reprint = changed.affected(names).map(name => printable(name))
  if not reprint.is_empty() { lines.push("Reprint: {reprint.join(", ")}\n") }
  lines.join("")
}

fn who(appointment: Appointment) -> Text {
  "{printable(appointment.buyer)} with {printable(appointment.specialist)}"
}
