// The bands of depth that maps are drawn in. They're the same on every map, so maps can be
// compared.
import ./snow { Amount }

pub table Band | from_cm: Int | symbol: Str | color: Str {
  bare         | 0            | " "         | "#ffffff"
  boot         | 25           | "."         | "#e3eff9"
  knee         | 50           | ":"         | "#c3ddf0"
  waist        | 100          | "-"         | "#98c5e3"
  shoulder     | 150          | "+"         | "#68a6d3"
  overhead     | 200          | "*"         | "#4283c0"
  eaves        | 300          | "%"         | "#2a5ca3"
  buried       | 400          | "@"         | "#2c2f7a"
}

pub fn Band.of_depth(depth: Amount) -> Band {
  Band.all.last_where(band => band.from_cm * 10_000 <= depth) else panic("the first band is from 0")
}

// The depth at which the band begins, in metres.
pub fn Band.label(self) -> Text { "{F64(@from_cm) / 100.0}" }
