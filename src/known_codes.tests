// Codes from the literature, for the tests of every module. A test writes a code as its checks,
// with a space between them.
import ./code { Code }
import ./pauli

pub const bit_flip = "ZZI IZZ"
pub const four_qubit = "XXXX ZZZZ"
pub const five_qubit = "XZZXI IXZZX XIXZZ ZXIXZ"
pub const steane = "IIIXXXX IXXIIXX XIXIXIX IIIZZZZ IZZIIZZ ZIZIZIZ"
pub const shor = "ZZIIIIIII IZZIIIIII IIIZZIIII IIIIZZIII IIIIIIZZI IIIIIIIZZ XXXXXXIII IIIXXXXXX"

// The checks one by one, as the model takes them.
pub fn checks_of(checks: Str) -> List<Text> { checks.words().map(check => "{check}") }

pub fn code_of(checks: Str) -> Code {
  var built = Code.new(checks.find_or_end(' '))
  for check in checks.words() { built.add(pauli.parse(check)) }
  built
}
