// Amounts of memory and time, as people write them.
import settings
import time { format_duration }
import ./curve { Memory }

// An amount of memory on the command line, such as 64G.
pub data Amount { bytes: Memory }

pub Amount is FromText {
  fn read(s: Str) -> Amount? {
    bytes = try settings.SizeBase.binary.parse_size(s)

    // A number that's smaller than this has almost certainly lost its unit.
    if 1 << 20 <= bytes <= 1 << 50 { Amount { bytes } } else { none }
  }
}

pub Amount is Shown {
  fn text(self) -> Text { "{@bytes}" }
}

// A length of time on the command line, such as 48h.
pub type Span = Duration where it > 0s, "has to be above zero"

pub fn memory_text(bytes: Int) -> Text {
  if bytes < 1 << 30 { return "{bytes.ceil_div(1 << 20)}M" }
  "{(F64(bytes) / F64(1 << 30)).to_fixed(1)}G"
}

pub fn time_text(time: Duration) -> Text {
  seconds = time.seconds()
  if time < 1m { return "{seconds}s" }
  if time < 1h { return "{seconds / 60}m{(seconds % 60).zero_pad(2)}s" }
  "{seconds / 3600}h{(seconds / 60 % 60).zero_pad(2)}m"
}

// For a time that someone chose, which mustn't be rounded.
pub fn exact_time_text(length: Duration) -> Text {
  shown_to = if length < 1h { 1s } else { 1m }
  if length.round_down(shown_to) == length { time_text(length) } else { format_duration(length) }
}

expect Amount.read("64G") == Amount { bytes: 64 << 30 }
expect Amount.read("64") is none

test memory_text {
  0         => "0M"
  300 << 20 => "300M"
  3 << 29   => "1.5G"
}

test time_text {
  59s       => "59s"
  61s       => "1m01s"
  50h + 30m => "50h30m"
}

test exact_time_text {
  2s       => "2s"
  1.5s     => "1.5s"
  48h      => "48h00m"
  1h + 30s => "1h0m30s"
}
