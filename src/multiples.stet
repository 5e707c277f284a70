// Facts about multiples, for the proofs.

pub spec fn divides(divisor: Int, n: Int) -> Bool { divisor > 0 and n.floor_mod(divisor) == 0 }

// Counting the teeth that have passed since the start of this turn finds the tooth that's due.
pub proof fn counting_teeth(teeth: Int, pace: Int, seat: Int, tooth: Int, step: Int) {
  require pace > 0, 0 <= seat < teeth, 0 <= tooth < teeth

  spec moved = step.floor_mod(teeth * pace)
  claim (moved % pace == 0 and (seat + moved / pace) % teeth == tooth)
    == divides(teeth * pace, step - (tooth - seat) * pace)

  ahead = if tooth >= seat { tooth - seat } else { tooth - seat + teeth }
  prove (moved % pace == 0 and (seat + moved / pace) % teeth == tooth) == (moved == ahead * pace)
}

// Dividing a product by a common factor leaves a multiple of both numbers.
pub proof fn common_multiple(a: Int, b: Int, factor: Int) {
  require a > 0, b > 0, divides(factor, a), divides(factor, b)

  spec multiple = a * b / factor
  claim multiple >= 1 and divides(a, multiple) and divides(b, multiple)

  prove multiple == a * (b / factor)
}
