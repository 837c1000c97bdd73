// The wind directions that a permit applies to.
import ./wind { Direction }

// In degrees clockwise from north, which may be written as 0 or as 360.
pub type Bearing = Int where 0 <= it <= 360

// The directions clockwise from one bearing to another, both included.
pub data Sector { from: Bearing, to: Bearing } where from % 360 != to % 360

pub Sector is Shown {
  fn text(self) -> Text { "{@from}-{@to}" }
}

pub Sector is FromText {
  misfit = "must be two different bearings from 0 to 360, as in 330-30"

  fn read(text: Str) -> Sector? {
    (first, second) = text.cut('-')
    (from, to) = (try parse_bearing(first), try parse_bearing(try second))
    if from % 360 == to % 360 { none } else { Sector { from, to } }
  }
}

fn parse_bearing(text: Str) -> Bearing? { Bearing.of(try text.parse_digits(10)) }

pub fn Sector.has(self, direction: Direction) -> Bool {
  claim result == is_inside(self, direction)

  (direction - @from).floor_mod(360) <= (@to - @from).floor_mod(360)
}

// A sector whose second bearing is the lower one goes through north.
pub spec fn is_inside(sector: Sector, direction: Direction) -> Bool {
  (from, to) = (sector.from % 360, sector.to % 360)
  if from < to { from <= direction <= to } else { from <= direction or direction <= to }
}
