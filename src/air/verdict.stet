// Decides a day's band from the evidence for each pollutant, or why there can't be one.
import ./evidence { Evidence }
import ./scale { Concentration, band_of, index_of, is_in_band, is_on_line }
import ./standard { Standard }

pub data Rating { pollutant: Size, band: Size, index: Int }

pub type Shortfall =
  | too_few_pollutants(counted: Int)
  | no_required_pollutant
  // This pollutant's proven figure is in a worse band than the counted averages would give.
  | worse_than_counted(pollutant: Size, band: Size)
  // The band would be within the limit, but a doubt about this pollutant is over it.
  | may_be_over(pollutant: Size)

pub type Verdict = published(worst: Rating) | withheld(Shortfall)

pub fn rate(rules: Standard, pollutant: Size, concentration: Concentration) -> Rating {
  require pollutant < rules.pollutants.size

  // A pollutant is rated by its own row of the table.
  spec row = rules.pollutants[pollutant].breakpoints
  claim result.pollutant == pollutant
    and is_in_band(row, concentration, result.band)
    and is_on_line(rules.bands, row, result.band, concentration, result.index)

  breakpoints = rules.pollutants[pollutant].breakpoints
  Rating {
    pollutant,
    band: band_of(breakpoints, concentration),
    index: index_of(rules.bands, breakpoints, concentration),
  }
}

pub spec fn has_enough_pollutants(rules: Standard, evidence: [Evidence]) -> Bool {
  evidence.count(each => each.average is not none) >= rules.min_pollutants
    and (rules.needs_one_of.is_empty() or any i in 0..min(evidence.size, rules.pollutants.size) {
      evidence[i].average is not none and rules.needs_one_of.has(rules.pollutants[i].name)
    })
}

fn has_required_pollutant(rules: Standard, evidence: [Evidence]) -> Bool {
  require evidence.size == rules.pollutants.size

  rules.needs_one_of.is_empty() or any i in 0..evidence.size {
    evidence[i].average is not none and rules.needs_one_of.has(rules.pollutants[i].name)
  }
}

// Rates the highest of these concentrations, one for each pollutant. A tie goes to the first.
fn worst_of(rules: Standard, concentrations: [Concentration?]) -> Rating? {
  require concentrations.size == rules.pollutants.size

  claim (result is none) == every each in concentrations { each is none }
  claim if result is some(top) {
    top.pollutant < concentrations.size
      and concentrations[top.pollutant] is some(concentration)
      and top == rate(rules, top.pollutant, concentration)
  }

  claim every i in 0..concentrations.size {
    if concentrations[i] is some(concentration) and result is some(top) {
      rate(rules, i, concentration).index <= top.index
        and rate(rules, i, concentration).band <= top.band
        and (i >= top.pollutant or rate(rules, i, concentration).index < top.index)
    }
  }

  var worst: Rating? = none
  for pollutant, each in concentrations {
    invariant if worst is some(top) {
      top.pollutant < pollutant
        and concentrations[top.pollutant] is some(concentration)
        and top == rate(rules, top.pollutant, concentration)
    }

    invariant every i in 0..pollutant {
      if concentrations[i] is some(concentration) {
        worst is some(top)
          and rate(rules, i, concentration).index <= top.index
          and (i >= top.pollutant or rate(rules, i, concentration).index < top.index)
      }
    }

    rating = rate(rules, pollutant, each else continue)
    if worst is some(leader) and leader.index >= rating.index { continue }
    worst = rating
  }

  worst
}

// Whether `worst` is the highest rating of any pollutant's proven figure.
pub spec fn is_worst_proven(rules: Standard, evidence: [Evidence], worst: Rating) -> Bool {
  require evidence.size == rules.pollutants.size

  worst.pollutant < evidence.size
    and worst == rate(rules, worst.pollutant, evidence[worst.pollutant].proven)
    and every i in 0..evidence.size {
      rate(rules, i, evidence[i].proven).index <= worst.index
        and rate(rules, i, evidence[i].proven).band <= worst.band
    }
}

// The highest rating of any pollutant's proven figure.
pub fn worst_proven(rules: Standard, evidence: [Evidence]) -> Rating {
  require evidence.size == rules.pollutants.size

  claim never panics
  claim terminates

  claim is_worst_proven(rules, evidence, result)

  worst_of(rules, evidence.map(each => some(each.proven)))
    else panic("there's at least one pollutant")
}

// Whether this pollutant has the highest index that's known, and is the first that does.
pub spec fn is_worst_known(rules: Standard, evidence: [Evidence], worst: Rating) -> Bool {
  require evidence.size == rules.pollutants.size

  worst.pollutant < evidence.size and every i in 0..evidence.size {
    known = rate(rules, i, max(evidence[i].proven, evidence[i].average else 0))
    known.index <= worst.index
      and known.band <= worst.band
      and (i != worst.pollutant or known == worst)
      and (i >= worst.pollutant or known.index < worst.index)
  }
}

// The highest rating that the valid hours give, whether or not they're enough for a band.
pub fn worst_known(rules: Standard, evidence: [Evidence]) -> Rating {
  require evidence.size == rules.pollutants.size

  claim never panics
  claim terminates

  claim is_worst_known(rules, evidence, result)

  worst_of(rules, evidence.map(each => some(each.highest_known())))
    else panic("there's at least one pollutant")
}

// The first pollutant with a doubt in a band worse than this one.
pub fn first_doubted(evidence: [Evidence], band: Size) -> Size? {
  evidence.find_where(each => each.doubted_band > band)
}

// `evidence` has an entry for each of the standard's pollutants, in order.
pub fn judge(rules: Standard, evidence: [Evidence]) -> Verdict {
  require evidence.size == rules.pollutants.size

  claim never panics
  claim terminates

  claim if result is :published(_) { has_enough_pollutants(rules, evidence) }

  // The band and the index are those of the pollutant that's named.
  claim if result is :published(top) {
    top.pollutant < evidence.size
      and evidence[top.pollutant].average is some(average)
      and top == rate(rules, top.pollutant, average)
  }

  // No pollutant is worse, by its counted average or by its proven figure.
  claim every i in 0..evidence.size {
    if result is :published(top) {
      rate(rules, i, evidence[i].proven).band <= top.band
        and if evidence[i].average is some(average) {
          rate(rules, i, average).index <= top.index and rate(rules, i, average).band <= top.band
        }
    }
  }

  // A tie goes to the pollutant that's listed first.
  claim every i in 0..evidence.size {
    if result is :published(top) and i < top.pollutant and evidence[i].average is some(average) {
      rate(rules, i, average).index < top.index
    }
  }

  // A band within the limit is never published while a doubt is over it.
  claim if result is :published(top) and top.band <= rules.limit_band() {
    every each in evidence { each.doubted_band <= rules.limit_band() }
  }

  // A band is only withheld for a true reason.
  claim if result is :withheld(:too_few_pollutants(_) | :no_required_pollutant) {
    not has_enough_pollutants(rules, evidence)
  }

  claim if result is :withheld(:too_few_pollutants(count)) {
    count == evidence.count(each => each.average is not none) and count < rules.min_pollutants
  }

  claim if result is :withheld(:no_required_pollutant) {
    not rules.needs_one_of.is_empty() and every i, pollutant in rules.pollutants {
      if rules.needs_one_of.has(pollutant.name) { evidence[i].average is none }
    }
  }

  claim if result is :withheld(:worse_than_counted(culprit, band)) {
    culprit < evidence.size
      and band == rate(rules, culprit, evidence[culprit].proven).band
      and every i in 0..evidence.size {
        if evidence[i].average is some(average) { rate(rules, i, average).band < band }
      }
  }

  claim if result is :withheld(:may_be_over(doubted)) {
    doubted < evidence.size
      and evidence[doubted].doubted_band > rules.limit_band()
      and every i in 0..doubted { evidence[i].doubted_band <= rules.limit_band() }
  }

  // A doubt never withholds a band over the limit, or takes the place of another reason.
  claim if result is :withheld(:may_be_over(_)) {
    has_enough_pollutants(rules, evidence)
      and worst_of(rules, evidence.map(each => each.average)) is some(top)
      and worst_proven(rules, evidence).band <= top.band <= rules.limit_band()
  }

  counted = evidence.count(each => each.average is not none)
  if counted < rules.min_pollutants { return :withheld(:too_few_pollutants(counted)) }
  if not has_required_pollutant(rules, evidence) { return :withheld(:no_required_pollutant) }

  worst = worst_of(rules, evidence.map(each => each.average))
    else panic("at least one pollutant is counted")
  proven = worst_proven(rules, evidence)
  if proven.band > worst.band {
    return :withheld(:worse_than_counted(proven.pollutant, proven.band))
  }

  limit = rules.limit_band()
  if worst.band <= limit and first_doubted(evidence, limit) is some(doubted) {
    return :withheld(:may_be_over(doubted))
  }

  :published(worst)
}
