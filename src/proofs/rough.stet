part of rough

proof fn lining_up(a: Rough, b: Rough, shift: Size) {
  spec digits = a.high * b.high
  spec drop = shift - a.shift - b.shift

  claim if digits == 0 { a.most() * b.most() == 0 }
  claim if drop >= 0 {
    a.most() * b.most() <= ((digits >> min(drop, widest_drop)) + 1) * power(2, shift)
  }

  big.exponents_add(2, a.shift, b.shift)
  prove a.most() * b.most() == digits * power(2, a.shift + b.shift)
  if drop >= 0 {
    taken = min(drop, widest_drop)
    big.power_of_two_is_shift(taken)
    big.power_of_two_is_monotonic(taken, drop)
    big.exponents_add(2, drop, a.shift + b.shift)
  }
}
