// The type of every time and tolerance.
import format
import json { Json }

// Hundredths of a second. Fifteen digits is what a tablet's JavaScript holds without rounding.
pub type Hundredths = distinct Int where 0 <= it <= 999_999_999_999_999

// The server would read 103.0 as the Int 103, but whoever writes a point probably means seconds.
pub Hundredths is Json {
  fn put_to(self, edit out: json.Out, _: format.Levels) { out.put_int(Int(self)) }

  fn get_from<I: format.Reader of json.In>(edit input: I, _: format.Levels) -> Hundredths? {
    written = try input.json(text => some(json.Number.read_json(text)?.int()))
    whole =
      try input.read_or_unfit(written, "must be a whole number of hundredths, without a point")
    input.read_or_unfit(Hundredths.of(whole), "can't be negative, or have more than 15 digits")
  }
}
