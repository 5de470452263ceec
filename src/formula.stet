// Exact formulas in one variable, the screen's width or height. Each level of nesting multiplies a
// formula's divisor by a sum of weights, so the numbers are big integers.
import big { Integer }

// slope × screen + offset
pub data Linear { slope: Integer, offset: Integer }

pub spec fn Linear.value(self, screen: Int) -> Int {
  opaque
  @slope.value() * screen + @offset.value()
}

pub spec fn Linear.never_falls(self) -> Bool { @slope.value() >= 0 }

pub fn Linear.of(slope: Int, offset: Int) -> Linear {
  claim every screen: Int { result.value(screen) == slope * screen + offset }
  claim result.never_falls() == (slope >= 0)

  Linear { slope: Integer.from_int(slope), offset: Integer.from_int(offset) }
}

pub fn Linear.plus(self, other: Linear) -> Linear {
  claim every screen: Int { result.value(screen) == @value(screen) + other.value(screen) }

  Linear { slope: @slope.add(other.slope), offset: @offset.add(other.offset) }
}

pub fn Linear.times(self, factor: Int) -> Linear {
  claim every screen: Int { result.value(screen) == @value(screen) * factor }
  claim if @never_falls() and factor >= 0 { result.never_falls() }

  Linear { slope: @slope.mul_int(factor), offset: @offset.mul_int(factor) }
}

pub fn Linear.shifted(self, amount: Integer) -> Linear {
  claim every screen: Int { result.value(screen) == @value(screen) + amount.value() }
  claim result.never_falls() == @never_falls()

  Linear { slope: @slope, offset: @offset.add(amount) }
}

pub fn Linear.at(self, screen: Int) -> Integer {
  claim result.value() == @value(screen)

  @slope.mul_int(screen).add(@offset)
}

pub fn Linear.is_negative_at(self, screen: Int) -> Bool {
  claim result == (@value(screen) < 0)

  @at(screen).compare(Integer.from_int(0)) < 0
}

pub fn Linear.is_zero(self) -> Bool {
  claim if result {
    every screen: Int { @value(screen) == 0 }
  }

  @slope.is_zero() and @offset.is_zero()
}

// Returns the last screen size up to `limit` at which this is still negative.
pub fn Linear.last_negative(self, limit: Int) -> Int {
  proved require @never_falls()
  claim result <= limit
  claim every screen: Int {
    if screen <= limit { (@value(screen) < 0) == (screen <= result) }
  }

  if @is_negative_at(limit) { return limit }
  floor_quotient(@offset.neg().sub_int(1), @slope).to_int()
    else panic("it's negative at some screen size")
}

// Where an edge is, in pixels: numerator / divisor, rounded down.
pub data Formula { numerator: Linear, divisor: Integer } where divisor.sign() > 0

pub spec fn rounded_down(dividend: Int, divisor: Int) -> Int {
  opaque

  claim if divisor > 0 { result * divisor <= dividend < (result + 1) * divisor }

  if divisor > 0 { dividend.floor_div(divisor) } else { 0 }
}

pub spec fn Formula.pixel(self, screen: Int) -> Int {
  rounded_down(@numerator.value(screen), @divisor.value())
}

// The two come to the same at this screen size, even before they're rounded.
pub spec fn Formula.coincides_with(self, other: Formula, screen: Int) -> Bool {
  @numerator.value(screen) * other.divisor.value()
    == other.numerator.value(screen) * @divisor.value()
}

pub fn Formula.at(self, screen: Int) -> Int {
  claim result == @pixel(screen)

  floor_quotient(@numerator.at(screen), @divisor).to_int() else panic("an edge is on the screen")
}

// Writes the formula in its lowest terms, such as "(3W - 40)/5".
pub fn Formula.text(self, variable: Str) -> Text {
  // The offset needn't be a multiple of the common factor, since what it loses here is too little
  // to change the rounded result for any whole screen size.
  common = @numerator.slope.magnitude.gcd(@divisor.magnitude).to_integer()
  slope = floor_quotient(@numerator.slope, common)
  offset = floor_quotient(@numerator.offset, common)
  divisor = floor_quotient(@divisor, common)
  if slope.is_zero() { return "{offset}" }

  term = if slope.to_int() == 1 { "{variable}" } else { "{slope}{variable}" }
  if offset.is_zero() {
    return if divisor.to_int() == 1 { term } else { "{term}/{divisor}" }
  }

  sum = "{term} {if offset.negative { "-" } else { "+" }} {offset.magnitude}"
  if divisor.to_int() == 1 { sum } else { "({sum})/{divisor}" }
}

fn floor_quotient(dividend: Integer, divisor: Integer) -> Integer {
  claim divisor.value() != 0
  claim if divisor.value() > 0 {
    result.value() == rounded_down(dividend.value(), divisor.value())
  }

  division = dividend.div_rem_floor(divisor) else panic("the divisor isn't zero")
  division.quotient
}
