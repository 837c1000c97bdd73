import ./binning { bin_of }
import ./estimates { criteria }
import ./surveys { Level }

fn permit(text: Str) -> Permit { Permit.read(text) else panic("that's a permit") }

test "speeds come singly or in ranges, in any order" {
  expect permit("8=43,4-6=38,7=40.5").terms.map(term => "{term.speed} {term.limit}")
    == ["4 38.0", "5 38.0", "6 38.0", "7 40.5", "8 43.0"]
}

test "the ends of each range are allowed" {
  expect permit("99=200.0,0=0.1").terms
    == [Term { speed: 0, limit: 0.1 }, Term { speed: 99, limit: 200 }]
  expect permit("0-99=40").terms.size == 100
}

test "no speed may be named twice, even with the same limit" {
  expect Permit.read(each("6=38,6=38", "4-6=38,6=40", "5=40,9=41,4-6=38", "6=38,06=40")) is none
}

test "a speed is whole, from 0 to 99, and a range rises" {
  for speeds in ["", "100", "98-100", "-1", "+4", "4.5", "6-4", "6-6", "4-", "4-5-6", " 4", "x"] {
    expect Permit.read("{speeds}=38") is none
  }
}

test "a limit is above 0 and at most 200, with at most one decimal" {
  for limit in [
    "", "0", "0.0", "200.1", "-38", "+38", "38.55", "38.50", "38.", ".5", "38.x", "4e1", "3.8e1",
    "38dB", "38=39", "nan", "999999999999999999",
  ] {
    expect Permit.read("6={limit}") is none
  }
}

test "no entry may be blank" {
  expect Permit.read(each("", ",", "6", "6=38,", ",6=38", "6=38,,7=40")) is none
}

test "a permit is read as it was written" (limits: Map<WholeSpeed, Limit>) {
  terms = limits.map((speed, limit) => Term { speed, limit })
  found = Permit.read(terms.map(term => "{term.speed}={term.limit}").join(","))
  if terms.is_empty() {
    expect found is none
  } else {
    expect found?.terms == terms.sorted_by(term => term.speed)
  }
}

// Three pairs from two shutdowns, which are just enough.
fn steady(running: Level, background: Level, speed: Int = 6) -> Bin {
  Bin { ..bin_of(List.filled(3, (running, background))), speed }
}

fn verdict(bin: Bin, limit: Str) -> Verdict {
  permit("6={limit}").judge([bin], criteria).findings[0].verdict
}

test "a level is judged as it's printed" {
  // The turbines' level is 39.03.
  expect verdict(steady(40, 33), "38.9") == :exceeds(0.1)
  expect verdict(steady(40, 33), "39") == :meets(0)
  expect verdict(steady(40, 33), "39.1") == :meets(0.1)

  // It's 39.06.
  expect verdict(steady(40, 32.9), "39") == :exceeds(0.1)
}

test "a level may be below 0" {
  expect verdict(steady(3.01, 0.01), "0.1") == :meets(0.1)
  expect permit("6=1")
      .judge([steady(1, 0.5)], Criteria { ..criteria, min_difference: 0.5 }).findings[0].verdict
    == :meets(9.6)
}

test "with no level, a running figure up to the limit meets it, and a higher one decides nothing" {
  expect verdict(steady(41.04, 40), "41") == :meets_with_background
  expect verdict(steady(41.06, 40), "41") == :undecided
  expect verdict(steady(90, 89), "41") == :undecided

  scattered = bin_of([(40, 40), (40, 40), (40, 40), (76, 40)])
  expect verdict(scattered, "49") == :meets_with_background
  expect verdict(scattered, "48.9") == :undecided
}

test "too few pairs or shutdowns decide nothing, however quiet or loud" {
  levels = List.filled<(Level, Level)>(3, (each<Level>(20, 90), 20))
  expect verdict(each(bin_of(levels[..2]), bin_of(levels, shutdown_count: 1)), "40") == :undecided
}

test "the conclusion goes by the speeds named: exceeded first, then undecided, and then met" {
  bins = [
    steady(40, 33, speed: 5),
    steady(50, 33, speed: 6),
    steady(50, 49, speed: 7),
    steady(60, 33, speed: 8),
  ]
  expect permit("4-8=40").judge(bins, criteria).conclusion == :exceeded([6, 8])
  expect permit("9=40,7=40,4-5=40").judge(bins, criteria).conclusion == :undecided([4, 7, 9])
  expect permit("5=40,7=50").judge(bins, criteria).conclusion == :met
  expect permit("5=40").judge([], criteria).conclusion == :undecided([5])
}
