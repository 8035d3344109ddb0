// Exact distances, in millimetres.
//
// Each arm on the way down to a trinket adds a fraction of its own, so they soon outgrow an Int.
import big

// It needn't be in lowest terms.
pub type Distance { pub readonly numerator: big.Integer, pub readonly denominator: big.Integer }
  claim @numerator.value() > 0 and @denominator.value() > 0

// The same, for claims to go by.
pub spec data Fraction { numerator: Int, denominator: Int }

pub spec fn Distance.value(self) -> Fraction {
  Fraction { numerator: @numerator.value(), denominator: @denominator.value() }
}

pub spec fn fraction(numerator: Int, denominator: Int) -> Fraction {
  Fraction { numerator, denominator }
}

pub spec fn Fraction.plus(self, other: Fraction) -> Fraction {
  fraction(
    @numerator * other.denominator + other.numerator * @denominator,
    @denominator * other.denominator,
  )
}

pub spec fn Fraction.is_at_most(self, other: Fraction) -> Bool {
  @numerator * other.denominator <= other.numerator * @denominator
}

pub fn Distance.new(numerator: Int, denominator: Int) -> Distance {
  require numerator > 0, denominator > 0
  claim result.value() == fraction(numerator, denominator)

  Distance {
    numerator: big.Integer.from_int(numerator),
    denominator: big.Integer.from_int(denominator),
  }
}

pub fn Distance.plus(self, other: Distance) -> Distance {
  claim result.value() == @value().plus(other.value())

  Distance {
    numerator: @numerator.mul(other.denominator).add(other.numerator.mul(@denominator)),
    denominator: @denominator.mul(other.denominator),
  }
}

pub fn Distance.is_at_most(self, other: Distance) -> Bool {
  claim result == @value().is_at_most(other.value())

  @numerator.mul(other.denominator).compare(other.numerator.mul(@denominator)) <= 0
}

// Two distances add up to no more than their whole bounds do.
pub proof fn sum_is_at_most(a: Fraction, b: Fraction, a_bound: Int, b_bound: Int, bound: Int) {
  require a.denominator > 0, b.denominator > 0, a_bound + b_bound <= bound
  require a.is_at_most(fraction(a_bound, 1)), b.is_at_most(fraction(b_bound, 1))
  claim a.plus(b).is_at_most(fraction(bound, 1))

  mul_monotonic(a.numerator, a_bound * a.denominator, b.denominator)
  mul_monotonic(b.numerator, b_bound * b.denominator, a.denominator)
}
