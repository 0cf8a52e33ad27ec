// Reads back what the command prints.

pub data CardLine { time: Text, other: Text, topics: Text }

pub fn read_card(output: Str, name: Str) -> List<CardLine> {
  rest = output.cut_text(": {name}\n").1 else panic("no card")
  rest.cut_text("\n\n").0.lines().map(line => {
    (time, some(after_time)) = line.trim_start().cut_text("  ") else panic("not a meeting")
    (other, topics) = after_time.cut_text("  ")
    CardLine { time, other, topics: topics?.trim_start() else "" }
  })
}
