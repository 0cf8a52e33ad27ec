// Writes the JSON of a day's file or a plan, so that a test shows just who is in it and when. It
// shares no types with the program, so it can write mistakes too. Days that several files use are
// at the end.
import json { Json }

pub data Specialist { name: Text, products: List<Text>, available: List<Text>? }
pub data Buyer { name: Text, wants: List<Text>, available: List<Text>? }

data Day is Json {
  hours: List<Text>,
  slot_minutes: Int,
  specialists: List<Specialist>,
  buyers: List<Buyer>,
}

pub fn specialist(name: Str, products: [Text], available: List<Text>? = none) -> Specialist {
  Specialist { name, products, available }
}

pub fn buyer(name: Str, wants: [Text], available: List<Text>? = none) -> Buyer {
  Buyer { name, wants, available }
}

pub fn day_json(
  hours: [Text],
  specialists: [Specialist],
  buyers: [Buyer],
  slot_minutes: Int = 20,
) -> Text {
  json.encode(Day { hours, slot_minutes, specialists, buyers })
}

// Each line is a buyer, a specialist and a time, with spaces between them.
pub fn plan_json(lines: [Str]) -> Text {
  meetings = lines.map(line => {
    [buyer, specialist, time] = line.split(' ').list() else panic("not an appointment")
    "\{\"buyer\":\"{buyer}\",\"specialist\":\"{specialist}\",\"time\":\"{time}\"}"
  })

  "\{\"meetings\":[{meetings.join(",")}]}"
}

pub const li = specialist("Li", ["lamps"])
pub const wu = specialist("Wu", ["fans"])

// For tests that aren't about the day itself. The old rule takes three slots, where two will do.
pub const any_day = day_json(
  ["09:00-12:00"],
  [li, wu],
  [buyer("Amara", ["lamps"]), buyer("Bo", ["fans"]), buyer("Cy", ["Li", "Wu"])],
)

// A day, and the plan that's saved for it.
pub const bo = buyer("Bo", ["lamps", "fans"])
pub const ana = buyer("Ana", ["lamps"], available: ["09:20-09:40"])
pub const first_day = day_json(["09:00-11:00"], [li, wu], [bo, ana])
pub const first_plan = plan_json(["Bo Li 09:00-09:20", "Bo Wu 09:20-09:40", "Ana Li 09:20-09:40"])

// Zed's appointment keeps the day from finishing any earlier.
pub const zed = buyer("Zed", ["fans"])
pub const zed_is_last = "Zed Wu 16:40-17:00"

// It can't fit, though nobody is plainly short of slots. Bo and Ana take the first, which leaves Cy
// just the second for both specialists.
pub const tangled_day = day_json(
  ["09:00-11:00"],
  [li, wu],
  [
    buyer("Bo", ["lamps"], available: ["09:00-09:20"]),
    buyer("Ana", ["fans"], available: ["09:00-09:20"]),
    buyer("Cy", ["lamps", "fans"], available: ["09:00-09:40"]),
  ],
)
