// A reporter's warning of a duplicate reaches the page as a refusal's message, which is only text.
// The server doesn't know the reader's time zone, so it gives the time in UTC, and the page reads
// that back to give it by their clock. Both halves are here so that they stay in step.
import time

pub data DatedWarning { words: Text, played_at: Moment }

pub fn DatedWarning.to_message(self) -> Text { @with_time_as("{@played_at}") }

pub fn DatedWarning.from_message(message: Str) -> DatedWarning? {
  (start, last_word) = (try message.strip_suffix(".")).cut_last(' ')
  DatedWarning {
    words: try start.strip_suffix(", played"),
    played_at: try time.parse(try last_word),
  }
}

pub fn DatedWarning.with_time_as(self, shown_time: Str) -> Text { "{@words}, played {shown_time}." }

// The words have people's names in them, so they may say anything.
test "a warning reads back from its message" (words: Text, seconds: u32) {
  warning = DatedWarning { words, played_at: Moment.from_ms(Int(seconds) * 1000 + each(0, 7)) }
  expect DatedWarning.from_message(warning.to_message()) == warning
}
