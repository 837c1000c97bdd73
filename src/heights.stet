// The height at which the wind was logged, and what its speeds come to at 10 m.
import ./decimals
import ./wind { MetersPerSecond, Speed }

pub type Meters = Decimal(1)

// Permits give their limits by the wind at this height.
const standard_meters = 10.0

// The roughness length that's assumed by convention, whatever the ground is like.
const roughness_meters = 0.05

pub data Height { meters: Meters } where 10 <= meters <= 300

pub Height is Shown {
  fn text(self) -> Text { @meters.text().without_trailing_zeros() }
}

pub Height is FromText {
  misfit = "must be from 10 to 300 meters, with at most one decimal"

  fn read(text: Str) -> Height? {
    meters = try decimals.parse_plain<Meters>(text)
    if 10 <= meters <= 300 { Height { meters } } else { none }
  }
}

// Takes a speed as it's written, so that only the product is rounded. By itself, it has to round to
// a Speed.
pub fn Height.to_ten_meters(self, speed: F64) -> Speed {
  // The ratio is taken first, so that it's exactly 1 at 10 m, and a half stays a half.
  ratio = profile(standard_meters) / profile(F64(@meters))
  MetersPerSecond.from_float(speed * ratio, :half_up) else panic("a logged speed is in range")
}

// The wind's speed at a height is in proportion to this.
fn profile(meters: F64) -> F64 { (meters / roughness_meters).ln() }
