// Multiples, and the facts about them that the proofs need.

// Returns the least common multiple. The specs spell it out for themselves.
pub fn lcm(a: Int, b: Int) -> Int {
  require a > 0, b > 0

  a * b / a.gcd(b)
}

pub spec fn divides(divisor: Int, n: Int) -> Bool { divisor > 0 and n.floor_mod(divisor) == 0 }

// Counting the teeth that have passed since the start of this turn finds the tooth that's due.
pub proof fn counting_teeth(teeth: Int, pace: Int, seat: Int, tooth: Int, step: Int) {
  require pace > 0, 0 <= seat < teeth, 0 <= tooth < teeth

  spec moved = step.floor_mod(teeth * pace)
  claim (moved % pace == 0 and (seat + moved / pace) % teeth == tooth)
    == divides(teeth * pace, step - (tooth - seat) * pace)

  ahead = if tooth >= seat { tooth - seat } else { tooth - seat + teeth }
  prove (moved % pace == 0 and (seat + moved / pace) % teeth == tooth) == (moved == ahead * pace)
}

// Dividing a product by a common factor leaves a multiple of both numbers.
pub proof fn common_multiple(a: Int, b: Int, factor: Int) {
  require a > 0, b > 0, divides(factor, a), divides(factor, b)

  spec multiple = a * b / factor
  claim multiple >= 1 and divides(a, multiple) and divides(b, multiple)

  prove multiple == a * (b / factor)
}

// Dividing it by the greatest common factor leaves a number that divides all their multiples.
pub proof fn least_common_multiple(a: Int, b: Int, n: Int) {
  require a > 0, b > 0, a * b <= Int.max_value()

  spec least = a * b / a.gcd(b)
  claim divides(least, n) == (divides(a, n) and divides(b, n))

  common_multiple(a, b, a.gcd(b))
  rest = n.floor_mod(least)
  remainder_keeps_factor(a, least, n)
  remainder_keeps_factor(b, least, n)

  // A remainder would lead to a smaller common multiple, and so to a greater common factor.
  if divides(a, n) and divides(b, n) and rest > 0 {
    smaller = rest.gcd(least)
    prove divides(a, smaller) and divides(b, smaller)
    prove smaller <= rest
    times = least / smaller
    prove least == times * smaller and times > 1
    prove a * b == least * a.gcd(b)
    greater = times * a.gcd(b)
    prove a * b == greater * smaller
    cofactor_divides(a, b, greater, smaller)
    cofactor_divides(b, a, greater, smaller)
    prove a.gcd(b) % greater == 0
    prove greater > a.gcd(b)
  }
}

proof fn remainder_keeps_factor(factor: Int, multiple: Int, n: Int) {
  require multiple > 0, divides(factor, multiple)

  claim divides(factor, n.floor_mod(multiple)) == divides(factor, n)
}

proof fn cofactor_divides(a: Int, b: Int, cofactor: Int, multiple: Int) {
  require cofactor > 0, divides(b, multiple), a * b == cofactor * multiple

  claim divides(cofactor, a)

  prove a == cofactor * multiple.floor_div(b)
}
