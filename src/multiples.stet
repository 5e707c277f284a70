// Facts about multiples, for the proofs.

pub spec fn divides(divisor: Int, n: Int) -> Bool { divisor > 0 and n.floor_mod(divisor) == 0 }

proof fn multiple(divisor: Int, times: Int) {
  require divisor > 0

  claim divides(divisor, times * divisor)
}

pub proof fn sum_and_difference(divisor: Int, a: Int, b: Int) {
  require divides(divisor, a), divides(divisor, b)

  claim divides(divisor, a + b) and divides(divisor, a - b)

  multiple(divisor, a.floor_div(divisor) + b.floor_div(divisor))
  multiple(divisor, a.floor_div(divisor) - b.floor_div(divisor))
}

// Counting the teeth that have passed since the start of this turn finds the tooth that's due.
pub proof fn counting_teeth(teeth: Int, pace: Int, seat: Int, tooth: Int, step: Int) {
  require pace > 0, 0 <= seat < teeth, 0 <= tooth < teeth

  spec moved = step.floor_mod(teeth * pace)
  claim (moved % pace == 0 and (seat + moved / pace) % teeth == tooth)
    == divides(teeth * pace, step - (tooth - seat) * pace)

  ahead = if tooth >= seat { tooth - seat } else { tooth - seat + teeth }
  prove 0 <= ahead * pace < teeth * pace
  prove 0 <= moved / pace < teeth
  prove (moved % pace == 0 and (seat + moved / pace) % teeth == tooth) == (moved == ahead * pace)
  prove (moved == ahead * pace) == divides(teeth * pace, step - ahead * pace)
  multiple(teeth * pace, 1)
  if divides(teeth * pace, step - ahead * pace) {
    sum_and_difference(teeth * pace, step - ahead * pace, teeth * pace)
  }

  if divides(teeth * pace, step - (tooth - seat) * pace) {
    sum_and_difference(teeth * pace, step - (tooth - seat) * pace, teeth * pace)
  }
}
