// A permit's noise limit at each wind speed.

// In meters per second.
pub type WholeSpeed = Int where 0 <= it <= 99

// In dB, to the tenth that the report prints.
pub type Figure = Decimal(1)

pub type Limit = Figure where 0 < it <= 200

pub data Term { speed: WholeSpeed, limit: Limit }

pub type Permit { pub readonly terms: List<Term> }
  // It names some speed, so it can't be met for want of any. They're slowest first, with none
  // twice.
  claim @terms.size > 0
  claim every j in 0..@terms.size {
    every i in 0..j { @terms[i].speed < @terms[j].speed }
  }

pub Permit is Shown {
  fn text(self) -> Text { @terms.map(term => "{term.speed}={term.limit}").join(",") }
}

pub Permit is FromText {
  misfit = "must be like 4-6=38,7=40.5: whole speeds from 0 to 99, singly or in rising ranges and "
    + "none twice, with limits above 0 and up to 200 dB that have at most one decimal"

  fn read(text: Str) -> Permit? {
    var terms = List<Term>()
    for entry in text.split(',') {
      (speeds, decibels) = entry.cut('=')
      (slowest, fastest) = try parse_speeds(speeds)
      limit = try parse_limit(try decibels)
      for speed in slowest..=fastest { terms.push(Term { speed, limit }) }
    }

    from_terms(terms)
  }
}

fn from_terms(take terms: List<Term>) -> Permit? {
  if terms.is_empty() { return none }
  terms.sort_by(term => term.speed)
  for at in 1..terms.size {
    if terms[at - 1].speed == terms[at].speed { return none }
  }

  Permit { terms }
}

// Returns the slowest and the fastest.
fn parse_speeds(text: Str) -> (WholeSpeed, WholeSpeed)? {
  (first, second) = text.cut('-')
  slowest = try parse_speed(first)
  fastest = try parse_speed(second else return (slowest, slowest))
  if slowest < fastest { (slowest, fastest) } else { none }
}

fn parse_speed(text: Str) -> WholeSpeed? { WholeSpeed.of(try text.parse_digits(10)) }

// Figure.read by itself would also take +38, 38.50 and 3.8e1.
fn parse_limit(text: Str) -> Limit? {
  (whole, decimals) = text.cut('.')
  if whole.parse_digits(10) is none { return none }
  if decimals is some(tenths) and tenths.size != 1 { return none }
  Limit.of(try Figure.read(text))
}
