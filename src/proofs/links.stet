// Why the links carry each of today's histories to the right place tomorrow.
part of links

spec fn divides_all(step: Int, shifts: [Shift]) -> Bool {
  every shift in shifts { step > 0 and shift.length % step == 0 }
}

proof fn divisor_divides_too(divisor: Int, step: Int) {
  require divisor > 0, step > 0, step % divisor == 0
  claim every length in 1..day_minutes + 1 { length % step != 0 or length % divisor == 0 } by {
    prove length == (length / step) * (step / divisor) * divisor
  }
}
