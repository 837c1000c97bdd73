fn permit(text: Str) -> Permit { Permit.read(text) else panic("that's a permit") }

test "speeds come singly or in ranges, in any order" {
  expect permit("8=43,4-6=38,7=40.5").terms.map(term => "{term.speed} {term.limit}")
    == ["4 38.0", "5 38.0", "6 38.0", "7 40.5", "8 43.0"]
}

test "the ends of each range are allowed" {
  expect permit("99=200.0,0=0.1").terms
    == [Term { speed: 0, limit: 0.1 }, Term { speed: 99, limit: 200 }]
  expect permit("0-99=40").terms.size == 100
}

test "no speed may be named twice, even with the same limit" {
  expect Permit.read(each("6=38,6=38", "4-6=38,6=40", "5=40,9=41,4-6=38", "6=38,06=40")) is none
}

test "a speed is whole, from 0 to 99, and a range rises" {
  for speeds in ["", "100", "98-100", "-1", "+4", "4.5", "6-4", "6-6", "4-", "4-5-6", " 4", "x"] {
    expect Permit.read("{speeds}=38") is none
  }
}

test "a limit is above 0 and at most 200, with at most one decimal" {
  for limit in [
    "", "0", "0.0", "200.1", "-38", "+38", "38.55", "38.50", "38.", ".5", "38.x", "4e1", "3.8e1",
    "38dB", "38=39", "nan", "999999999999999999",
  ] {
    expect Permit.read("6={limit}") is none
  }
}

test "no entry may be blank" {
  expect Permit.read(each("", ",", "6", "6=38,", ",6=38", "6=38,,7=40")) is none
}

test "a permit is read as it was written" (limits: Map<WholeSpeed, Limit>) {
  terms = limits.map((speed, limit) => Term { speed, limit })
  found = Permit.read(terms.map(term => "{term.speed}={term.limit}").join(","))
  if terms.is_empty() {
    expect found is none
  } else {
    expect found?.terms == terms.sorted_by(term => term.speed)
  }
}
