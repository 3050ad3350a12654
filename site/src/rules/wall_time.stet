// How long a job ran, as people and Slurm write it.
import ./lab { Seconds }

pub const expected = "Write the time as 12.5, 12:30 or 1-02:30:00, and no more than a year."

// Reads hours such as 12.5 or 12,5, or h:mm, h:mm:ss or days-h:mm:ss.
pub fn read(typed: Str) -> Seconds? {
  text = typed.trim()
  if text.has(':') { return read_clock(text) }
  hours = try text.replace(",", ".").to_float()
  Seconds.of(try (hours * 3600.0).round().to_int())
}

fn read_clock(text: Str) -> Seconds? {
  (days, clock) = match text.cut('-') {
    (before, some(after)) => (try part(before, 365), after)
    (whole, none) => (0, whole)
  }

  parts = clock.split(':').list()
  if not 2 <= parts.size <= 3 { return none }
  hours = days * 24 + (try part(parts[0], 8760))
  Seconds.of(hours * 3600 + (try part(parts[1], 59)) * 60 + (try part(parts.get(2) else "0", 59)))
}

fn part(text: Str, most: Int) -> Int? {
  number = try text.parse_digits(10)
  if number <= most { Int(number) } else { none }
}

// Writes the exact time, in a way that `read` and Slurm both take.
pub fn write(seconds: Seconds) -> Text {
  "{seconds / 3600}:{(seconds / 60 % 60).zero_pad(2)}:{(seconds % 60).zero_pad(2)}"
}

// The time to read at a glance, rounded up to a minute.
pub fn describe(seconds: Int) -> Text {
  minutes = seconds.ceil_div(60)
  if minutes < 60 { return "{minutes} min" }
  if minutes % 60 == 0 { "{minutes / 60} h" } else { "{minutes / 60} h {minutes % 60} min" }
}

expect read("12.5") == 45_000 and read(" 12,5 ") == 45_000 and read("12:30") == 45_000
expect read("1-02:30:05") == 95_405

expect ["", "0", "-1", "1:60", "1:2:3:4", "-1:00", "nan", "1e99", "8761"].all(
  it => read(it) is none
)

expect describe(1) == "1 min" and describe(3599) == "1 h" and describe(45_000) == "12 h 30 min"

test "a time reads back as it was written" (seconds: Seconds) {
  expect read(write(seconds)) == seconds
}
