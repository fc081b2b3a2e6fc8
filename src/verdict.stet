// When an estimate is allowed to become a verdict on a person.
import ./fit { Estimate }
import ./score { Points }

// The fewest shared essays that can give a verdict. One essay never can.
pub type Minimum = Int where 2 <= it <= 1_000_000

pub type Verdict =
  | no_chain
  | too_few     // Fewer shared essays than the minimum.
  | thin_chain  // Enough of their own, but the comparison hangs on a few elsewhere.
  | unclear     // Enough essays, and they show no lean for sure.
  | strict
  | generous

// The outcome of one comparison. No other module can make one, or change its verdict.
pub type Finding {
  pub readonly shared: Size,
  pub readonly minimum: Minimum,
  // This is none if no chain connects the markers.
  pub readonly estimate: Estimate?,
  pub readonly verdict: Verdict,
  // It would be strict or generous, but that doesn't hold within the marker's circle.
  pub readonly is_withheld: Bool = false,
}
  claim if @is_withheld { @verdict is :thin_chain }
  claim if @verdict is :strict | :generous { @shared >= @minimum and @shared >= 2 }
  claim (@verdict is :no_chain) == (@estimate is none)
  claim if @verdict is :strict { @estimate is some(found) and found.lean < 0 }
  claim if @verdict is :generous { @estimate is some(found) and found.lean > 0 }

// `seen` is how much more the marker gave on the shared essays themselves, if the comparison is
// with one colleague.
pub fn judge(shared: Size, minimum: Minimum, estimate: Estimate?, seen: Points? = none) -> Finding {
  claim result.shared == shared and result.minimum == minimum and result.estimate == estimate
  claim not result.is_withheld
  claim (result.verdict is :strict)
    == (shared >= minimum
      and estimate is some(found)
      and found.support.units >= 10 * minimum
      and found.margin is some(margin)
      and found.lean < 0
      and found.lean.units + margin.units < 0
      and (if seen is some(gap) { gap < 0 }))
  claim (result.verdict is :generous)
    == (shared >= minimum
      and estimate is some(found)
      and found.support.units >= 10 * minimum
      and found.margin is some(margin)
      and found.lean > 0
      and found.lean.units - margin.units > 0
      and (if seen is some(gap) { gap > 0 }))

  Finding { shared, minimum, estimate, verdict: decide(shared, minimum, estimate, seen) }
}

fn decide(shared: Size, minimum: Minimum, estimate: Estimate?, seen: Points?) -> Verdict {
  found = estimate else return :no_chain
  if shared < minimum { return :too_few }
  if found.support < fit.Support(minimum) { return :thin_chain }
  margin = found.margin else return :thin_chain
  if found.lean.abs() <= margin { return :unclear }

  // Other chains can't overrule what the two did on the same essays.
  direct = seen else found.lean
  if found.lean < 0 and direct < 0 { return :strict }
  if found.lean > 0 and direct > 0 { return :generous }
  :unclear
}

// If the verdict is strict or generous, the estimate leans that way by more than its margin.
pub spec fn bears_out(estimate: Estimate, verdict: Verdict) -> Bool {
  (if verdict is :strict {
    estimate.margin is some(margin) and estimate.lean.units + margin.units < 0
  })
    and if verdict is :generous {
      estimate.margin is some(margin) and estimate.lean.units - margin.units > 0
    }
}

// Withholds a verdict against the group unless the marker's lean from their own circle bears it
// out.
pub fn Finding.checked_by(self, in_circle: Estimate?) -> Finding {
  claim result.shared == @shared and result.minimum == @minimum and result.estimate == @estimate
  claim if in_circle is some(estimate) and not bears_out(estimate, @verdict) {
    result.verdict is :thin_chain and result.is_withheld
  } else {
    result == self
  }

  found = in_circle else return self
  holds = match @verdict {
    :strict => found.margin is some(margin) and found.lean < -margin
    :generous => found.margin is some(margin) and found.lean > margin
    :no_chain | :too_few | :thin_chain | :unclear => true
  }

  if holds { self } else { Finding { ..self, verdict: :thin_chain, is_withheld: true } }
}
