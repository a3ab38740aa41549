// How two units of a material are related, and how an amount is taken from one to the other.
import ./units { Amount }

pub type Factor = Int where 1 <= it <= 1_000_000, "Enter a whole number from 1 to 1,000,000."

// `from` of the old unit make `to` of the new one.
pub data Ratio { from: Factor, to: Factor }

pub type Fault = too_many_decimals | over_limit(Amount)

// An amount that can't be converted. `name` is its entry's reference, or its product's name.
// If the amount is in a filed return, `reported_in` is that one's reference.
pub data Misfit { name: Text, fault: Fault, reported_in: Text? = none }

pub fn Misfit.message(self) -> Text {
  place = if @reported_in is some(filed) { ", as return {filed} reported it," } else { "" }
  trouble = match @fault {
    :too_many_decimals => "need more than four decimals"
    :over_limit(limit) => "be over the limit of {limit.to_int(:down).with_commas()}"
  }

  "The amount in {@name}{place} would {trouble}."
}

// Whether two amounts are just as much material, the first in the old unit and the second in the
// new. They're in an Amount's smallest units.
pub spec fn Ratio.relates(self, was: Int, now: Int) -> Bool { now * @from == was * @to }

// Whether an amount can be given in the new unit to four decimals, and within a limit.
pub spec fn Ratio.fits(self, amount: Amount, limit: Amount) -> Bool {
  amount.units * @to % @from == 0
    and -limit.units * @from <= amount.units * @to <= limit.units * @from
}

// A material that isn't the one converted keeps its amounts.
pub spec fn Ratio.only_if(self, is_converted: Bool) -> Ratio {
  if is_converted { self } else { Ratio { from: 1, to: 1 } }
}

// The amount in the new unit, if an Amount can hold that exactly.
pub fn Ratio.exactly(self, amount: Amount) -> Amount? {
  claim if result is some(converted) { @relates(amount.units, converted.units) }
  claim every converted: Amount {
    if @relates(amount.units, converted.units) { result == converted }
  }

  if not @is_exact_for(amount) { return none }
  Amount.units(try Int.of(i128(amount.units) * @to / @from))
}

fn Ratio.is_exact_for(self, amount: Amount) -> Bool { i128(amount.units) * @to % @from == 0 }

pub fn Ratio.convert(self, amount: Amount, limit: Amount, name: Str) -> Amount {
  claim succeeds == @fits(amount, limit)
  claim if succeeds {
    @relates(amount.units, result.units) and -limit <= result <= limit
  }

  if not @is_exact_for(amount) { fail Misfit { name, fault: :too_many_decimals } }
  if @exactly(amount) is some(converted) and -limit <= converted <= limit { return converted }
  fail Misfit { name, fault: :over_limit(limit) }
}
