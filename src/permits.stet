// A permit's noise limit at each wind speed, and whether the turbines meet it.
import ./decimals
import ./binning { Bin }
import ./estimates { Criteria }
import ./figures { Figure }

// In meters per second.
pub type WholeSpeed = Int where 0 <= it <= 99

pub type Limit = Figure where 0 < it <= 200

pub data Term { speed: WholeSpeed, limit: Limit }

pub type Permit { pub readonly terms: List<Term> }
  // It names some speed, so it can't be met for want of any. They're slowest first, with none
  // twice.
  claim @terms.size > 0
  claim every j in 0..@terms.size {
    every i in 0..j { @terms[i].speed < @terms[j].speed }
  }

// How the turbines stand against the limit at one speed.
pub type Verdict =
  | exceeds(margin: Figure)
  | meets(margin: Figure)
  | meets_with_background
  | undecided
  | no_pairs

pub data Finding { term: Term, verdict: Verdict }

pub type Conclusion = exceeded(speeds: List<Int>) | undecided(speeds: List<Int>) | met

pub data Judgment { findings: List<Finding>, conclusion: Conclusion }

pub Permit is Shown {
  fn text(self) -> Text { @terms.map(term => "{term.speed}={term.limit}").join(",") }
}

pub Permit is FromText {
  misfit = "must be like 4-6=38,7=40.5: whole speeds from 0 to 99, singly or in rising ranges and "
    + "none twice, with limits above 0 and up to 200 dB that have at most one decimal"

  fn read(text: Str) -> Permit? {
    var terms = List<Term>()
    for entry in text.split(',') {
      (speeds, decibels) = entry.cut('=')
      (slowest, fastest) = try parse_speeds(speeds)
      limit = try parse_limit(try decibels)
      for speed in slowest..=fastest { terms.push(Term { speed, limit }) }
    }

    from_terms(terms)
  }
}

fn from_terms(take terms: List<Term>) -> Permit? {
  if terms.is_empty() { return none }
  terms.sort_by(term => term.speed)
  for at in 1..terms.size {
    if terms[at - 1].speed == terms[at].speed { return none }
  }

  Permit { terms }
}

// Returns the slowest and the fastest.
fn parse_speeds(text: Str) -> (WholeSpeed, WholeSpeed)? {
  (first, second) = text.cut('-')
  slowest = try parse_speed(first)
  fastest = try parse_speed(second else return (slowest, slowest))
  if slowest < fastest { (slowest, fastest) } else { none }
}

fn parse_speed(text: Str) -> WholeSpeed? { WholeSpeed.of(try text.parse_digits(10)) }

fn parse_limit(text: Str) -> Limit? { Limit.of(try decimals.parse_plain<Figure>(text)) }

spec fn has_enough(bin: Bin, criteria: Criteria) -> Bool {
  bin.pairs.size >= criteria.min_pairs and bin.shutdown_count() >= criteria.min_shutdowns
}

// `bins` are the rows of the table of levels.
pub fn Permit.judge(self, bins: [Bin], criteria: Criteria) -> Judgment {
  proved require every j in 0..bins.size {
    every i in 0..j { bins[i].speed < bins[j].speed }
  }

  claim result.findings.map(finding => finding.term) == @terms
  claim every finding in result.findings {
    (finding.verdict is :no_pairs) == every bin in bins { bin.speed != finding.term.speed }
  }

  claim every finding in result.findings {
    every bin in bins {
      if bin.speed == finding.term.speed {
        limit = finding.term.limit
        if estimates.estimate(bin, criteria) is :separated(decibels) {
          level = figures.turbine_level(decibels)
          match finding.verdict {
            :exceeds(margin) => margin > 0 and level.units == limit.units + margin.units
            :meets(margin) => margin >= 0 and level.units == limit.units - margin.units
            else => false
          }
        } else if has_enough(bin, criteria) and figures.running(bin) <= limit {
          finding.verdict is :meets_with_background
        } else {
          finding.verdict is :undecided
        }
      }
    }
  }

  claim follows_from(result.conclusion, result.findings)

  // The turbines are never said to exceed a limit without a level above it.
  claim if result.conclusion is :exceeded(speeds) {
    every speed in speeds {
      any term in @terms {
        any bin in bins {
          term.speed == speed
            and bin.speed == speed
            and estimates.estimate(bin, criteria) is :separated(decibels)
            and figures.turbine_level(decibels) > term.limit
        }
      }
    }
  }

  // Nor are they cleared unless every speed was measured well enough, and found to be quiet enough.
  claim if result.conclusion is :met {
    every term in @terms {
      any bin in bins {
        bin.speed == term.speed
          and has_enough(bin, criteria)
          and match estimates.estimate(bin, criteria) {
            :separated(decibels) => figures.turbine_level(decibels) <= term.limit
            :inconclusive(_) => figures.running(bin) <= term.limit
          }
      }
    }
  }

  findings = @terms.map(term => Finding { term, verdict: judge_term(term, bins, criteria) })
  Judgment { findings, conclusion: conclude(findings) }
}

fn judge_term(term: Term, bins: [Bin], criteria: Criteria) -> Verdict {
  bin = bins.first_where(bin => bin.speed == term.speed) else return :no_pairs
  match estimates.estimate(bin, criteria) {
    :separated(decibels) => {
      level = figures.turbine_level(decibels)
      if level > term.limit { :exceeds(level - term.limit) } else { :meets(term.limit - level) }
    }
    :inconclusive(:too_few_pairs | :too_few_shutdowns) => :undecided

    // The turbines alone can't be louder than they are with the background.
    :inconclusive(:small_difference | :scattered | :rests_on_one_shutdown) => {
      if figures.running(bin) <= term.limit { :meets_with_background } else { :undecided }
    }
  }
}

// The conclusion is the worst of the verdicts, and lists just the speeds that have it.
spec fn follows_from(conclusion: Conclusion, findings: [Finding]) -> Bool {
  match conclusion {
    :exceeded(speeds) => speeds.size > 0 and every speed: Int {
      speeds.has(speed) == any finding in findings {
        finding.term.speed == speed and finding.verdict is :exceeds(_)
      }
    }
    :undecided(speeds) => speeds.size > 0
      and (every finding in findings { finding.verdict is not :exceeds(_) })
      and every speed: Int {
        speeds.has(speed) == any finding in findings {
          finding.term.speed == speed and finding.verdict is :undecided | :no_pairs
        }
      }
    :met => every finding in findings { finding.verdict is :meets(_) | :meets_with_background }
  }
}

fn conclude(findings: [Finding]) -> Conclusion {
  claim follows_from(result, findings)

  exceeded = findings.filter(finding => finding.verdict is :exceeds(_))
  if not exceeded.is_empty() { return :exceeded(speeds_of(exceeded)) }
  undecided = findings.filter(finding => finding.verdict is :undecided | :no_pairs)
  if undecided.is_empty() { :met } else { :undecided(speeds_of(undecided)) }
}

fn speeds_of(findings: [Finding]) -> List<Int> { findings.map(finding => Int(finding.term.speed)) }
