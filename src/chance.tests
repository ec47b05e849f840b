import ./helpers { exactly }

test "each way to write a number gives its exact value" {
  text = each("0.025", ".025", "0.0250", "25e-3", "2.5E-02", "0.00025e+2", "5/200")
  expect exactly(text).compare(exactly("1/40")) == 0
}

test "what isn't a number from 0 to 1 is refused" {
  expect parse(each("", ".", "e-3", "1e", "1e-", "0.1.2", "0,1", " 0.1", "nan", "1%")) is none
}

test "a rate below 0 or above 1, or a bad fraction, is refused" {
  expect parse(each("-0.1", ".-1", "1.0000000000000000000001", "1e1", "3/2", "0/0", "1/2/3"))
    is none
}

expect parse("1e-1000") is none
expect parse("1e-9223372036854775808") is none

expect exactly("0.33333333333333333333").compare(exactly("1/3")) == -1
expect exactly("1e-998").compare(exactly("1e-999")) == 1

table Printed  | text: Str    | expected: Str {
  zero         | "0"          | "0"
  one          | "1"          | "1.00000e+00"
  repeating    | "2/3"        | "6.66667e-01"
  tie_down     | "0.1234565"  | "1.23456e-01"
  tie_up       | "0.1234575"  | "1.23458e-01"
  carry        | "0.09999996" | "1.00000e-01"
  carry_to_one | "0.9999996"  | "1.00000e+00"
  tiny         | "1e-999"     | "1.00000e-999"
}

test "a chance is printed to six digits" {
  row = each(Printed.all)
  expect exactly(row.text).scientific() == row.expected
}

test "a printed chance is within half of its last digit" (a: u32, b: u32) {
  numerator = Int(min(a, b)) + 1
  denominator = Int(max(a, b)) + 1
  shown = exactly("{numerator}/{denominator}").scientific()
  (mantissa, some(exponent)) = shown.cut('e') else panic("no exponent")
  digits = i128(mantissa.replace(".", "").to_int() else panic("no digits"))
  scale = i128(10.pow(5 - (exponent.to_int() else panic("no exponent"))))
  expect 100_000 <= digits <= 999_999
  expect -denominator <= 2 * (digits * denominator - numerator * scale) <= denominator
}

type Digit = Int where 0 <= it <= 9
type Exponent = Int where 0 <= it <= 999

test "no digit of a long or a tiny rate is lost" (digits: List<Digit>, exponent: Exponent) {
  written = digits.map(digit => "{digit}").join("") + "7"
  exact = exactly("{written}/1{"0".repeat(written.size + exponent)}")
  expect exactly("0.{written}e-{exponent}").compare(exact) == 0
  expect exactly("0.{"0".repeat(exponent)}{written}").compare(exact) == 0
}

test "a tie is broken by a digit far past those that are printed" (zeros: Exponent) {
  shown = "e-{(zeros + 1).zero_pad(2)}"
  start = "0.{"0".repeat(zeros)}"
  expect exactly("{start}1234565").scientific() == "1.23456{shown}"
  expect exactly("{start}1234565{"0".repeat(40)}1").scientific() == "1.23457{shown}"
  expect exactly("{start}1234574{"9".repeat(40)}").scientific() == "1.23457{shown}"
}
