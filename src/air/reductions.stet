// How far each pollutant has to fall for a day to reach a cleaner band.
import ./evidence { Evidence }
import ./scale { Concentration, band_of }
import ./standard { Standard }

pub data Reduction {
  pollutant: Size,
  from: Concentration,
  to: Concentration,
  is_minimum: Bool,  // `from` rests on too few hours, so the real cut may be larger
} where to < from

pub fn Reduction.amount(self) -> Concentration { @from - @to }

// Rounded up, so that a cut of this many percent is enough.
pub fn Reduction.percent(self) -> Int {
  claim @from.units * (100 - result) <= @to.units * 100 < @from.units * (101 - result)

  (@amount().units * 100).ceil_div(@from.units)
}

// Whether all that's known of a pollutant puts it in this band or a cleaner one.
pub spec fn is_clean_enough(
  rules: Standard,
  pollutant: Size,
  evidence: Evidence,
  band: Size,
) -> Bool {
  require pollutant < rules.pollutants.size

  breakpoints = rules.pollutants[pollutant].breakpoints
  band_of(breakpoints, evidence.proven) <= band
    and if evidence.average is some(average) { band_of(breakpoints, average) <= band }
}

// A cut starts from the highest figure that's known, and ends at the top of the target band. It's
// only a minimum if the pollutant has no average, or its incomplete hours prove a higher figure.
pub spec fn is_exact(rules: Standard, evidence: [Evidence], target: Size, cut: Reduction) -> Bool {
  cut.pollutant < min(evidence.size, rules.pollutants.size)
    and cut.from == max(evidence[cut.pollutant].proven, evidence[cut.pollutant].average else 0)
    and rules.pollutants[cut.pollutant].breakpoints.get(target) == cut.to
    and cut.is_minimum == match evidence[cut.pollutant].average {
      some(average) => evidence[cut.pollutant].proven > average
      none => true
    }
}

// The cuts follow the standard's order of pollutants, so none is listed twice.
pub spec fn lists_each_once(cuts: [Reduction]) -> Bool {
  every later in 0..cuts.size {
    every earlier in 0..later { cuts[earlier].pollutant < cuts[later].pollutant }
  }
}

// Lists every pollutant that's above the `target` band. Cutting only the worst would often leave
// another to set the same band.
pub fn to_reach(rules: Standard, evidence: [Evidence], target: Size) -> List<Reduction> {
  require evidence.size == rules.pollutants.size, target < rules.bands.size - 1

  claim every cut in result { is_exact(rules, evidence, target, cut) }
  claim lists_each_once(result)

  // Every pollutant that's above the target is listed, and no other is.
  claim every i in 0..evidence.size {
    is_clean_enough(rules, i, evidence[i], target) or any cut in result { cut.pollutant == i }
  }

  claim every cut in result {
    not is_clean_enough(rules, cut.pollutant, evidence[cut.pollutant], target)
  }

  var cuts = List<Reduction>()
  for pollutant, each in evidence {
    from = each.highest_known()
    to = rules.pollutants[pollutant].breakpoints[target]
    if from > to {
      cuts.push(Reduction { pollutant, from, to, is_minimum: each.average != from })
    }
  }

  cuts
}

// A cut reaches the target band, and a smaller one wouldn't.
pub proof fn cuts_are_just_enough(
  rules: Standard,
  evidence: [Evidence],
  target: Size,
  cut: Reduction,
  remaining: Concentration,
) {
  require target < rules.bands.size - 1, is_exact(rules, evidence, target, cut)

  spec band = band_of(rules.pollutants[cut.pollutant].breakpoints, remaining)
  claim (band <= target) == (remaining <= cut.from - cut.amount())
}
