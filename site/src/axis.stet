// How each measure is named, written, read and laid out.
import ./sound { Measure }

// An axis runs from -reach to reach, with the house voice in the middle.
pub data Axis { title: Str, unit: Str, reach: Int, is_in_tenths: Bool, less: Str, more: Str }

pub table axis_of(measure: Measure) -> Axis {
  :loudness => Axis { title: "Loudness", unit: "dB", reach: 80, is_in_tenths: true, less: "quieter", more: "louder" }
  :pitch    => Axis { title: "Pitch", unit: "semitones", reach: 40, is_in_tenths: true, less: "lower", more: "higher" }
  :speed    => Axis { title: "Speed", unit: "wpm", reach: 50, is_in_tenths: false, less: "slower", more: "faster" }
}

// Returns how far along the axis a value is, as a percentage.
pub fn Axis.place(self, value: Int) -> F64 { 50.0 + 50.0 * F64(value) / F64(@reach) }

// Returns the value that's `x` pixels along a drawing of the axis, or else the nearer end.
pub fn Axis.value_at(self, x: F64, width: F64) -> Int {
  ((2.0 * x / width - 1.0) * F64(@reach)).round().to_int_clamped(-@reach, @reach)
}

pub fn Axis.ticks(self) -> List<Int> { [-@reach / 2, 0, @reach / 2] }

pub fn Axis.digits(self, value: Int) -> Text {
  size = value.abs()
  if @is_in_tenths { "{size / 10}.{size % 10}" } else { "{size}" }
}

pub fn Axis.signed(self, value: Int) -> Text {
  if value == 0 { "0" } else if value < 0 { "−{@digits(value)}" } else { "+{@digits(value)}" }
}

pub fn Axis.reading(self, value: Int) -> Text { "{@signed(value)} {@unit}" }

// Returns none unless `typed` is a plain number that's exactly one of the axis's values.
pub fn Axis.value_of(self, typed: Str) -> Int? {
  claim if result is some(value) { -@reach <= value <= @reach }

  text = typed.trim()
  below_zero = text.strip_prefix("-") else text.strip_prefix("−")
  (whole, decimals) = (below_zero else text.strip_prefix("+") else text).cut('.')
  if decimals == "" or (whole.is_empty() and decimals is none) { return none }

  places = if @is_in_tenths { 1 } else { 0 }
  fraction = (decimals else "0").bytes
  if not fraction[places..].all(digit => digit == '0') { return none }
  size = try concat(["0", whole, fraction[..places]]).parse_digits(10)
  if size > @reach { return none }
  if below_zero is none { size } else { -size }
}

expect axis_of(:pitch).signed(-7) == "−0.7" and axis_of(:speed).signed(25) == "+25"
expect axis_of(:pitch).place(-40) == 0.0 and axis_of(:pitch).place(20) == 75.0
