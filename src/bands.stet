// The bands of depth that maps are drawn in. They're the same on every map, so maps can be
// compared.
import ./snow { Amount }

pub table Band | from_cm: Int | symbol: Str {
  bare         | 0            | " "
  boot         | 25           | "."
  knee         | 50           | ":"
  waist        | 100          | "-"
  shoulder     | 150          | "+"
  overhead     | 200          | "*"
  eaves        | 300          | "%"
  buried       | 400          | "@"
}

pub fn Band.of_depth(depth: Amount) -> Band {
  Band.all.last_where(band => band.from_cm * 10_000 <= depth) else panic("the first band is from 0")
}

// The depth at which the band begins, in metres.
pub fn Band.label(self) -> Text { "{F64(@from_cm) / 100.0}" }
