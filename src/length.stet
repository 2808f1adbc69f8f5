// How long a pin lasts, as a person writes it: 90s, 15m or 2h.

pub type Length { pub readonly duration: Duration, written: Text }
  claim 1s <= @duration <= 720h

pub Length is Shown {
  fn text(self) -> Text { @written }
}

pub Length is FromText {
  misfit = "must be a whole number and then s, m or h, from 1s to 720h"

  fn read(text: Str) -> Length? {
    unit = match try text.bytes.last() {
      's' => 1s
      'm' => 1m
      'h' => 1h
      else => return none
    }

    duration = unit * try text.bytes[..text.size - 1].parse_digits(10)
    if 1s <= duration <= 720h { Length { duration, written: text } } else { none }
  }
}
