import ./helpers { read_bias }

fn shares(text: Str) -> Text {
  found = read_bias(text)
  "{found.x} {found.y} {found.z}"
}

expect shares("1:1:100") == "1 1 100"
expect shares("0:0:2") == "0 0 1"
expect shares("1/3:0.5:2e-3") == "500 750 3"
expect shares("1E+2:7/2:.5") == "200 7 1"
expect shares("1e-999:1:1e999") == "1 1{"0".repeat(999)} 1{"0".repeat(1998)}"

test "equal shares are even, however they're written" {
  expect parse(each("1:1:1", "7:7:7", "0.5:1/2:5e-1", "1e999:1e999:10e998")) == even()
}

test "a mix has exactly three shares" {
  expect parse(each("", "1", "1:100", "1:1:1:1", "1:1:", ":1:1", "1::1", "1:1:1:", "1,1,1")) is none
}

test "a share is written as a rate is" {
  share = each("-1", "+1", " 1", "x", "1/0", "0/0", "1/2/3", "0.5/2", "1e1000", "inf", "1%")
  expect parse(each("{share}:1:1", "1:{share}:1", "1:1:{share}")) is none
}

test "a mix is refused unless some share is above zero" {
  expect parse(each("0:0:0", "0.0:0/5:0e9")) is none
}

test "scaling a mix's shares gives the same bias" (x: u16, y: u16, z: u16, times: u16, over: u16) {
  scaled = [x, y, z].map(share => "{Int(share) * (Int(times) + 1)}/{Int(over) + 1}")
  expect parse(scaled.join(":")) == parse("{x}:{y}:{z}")
}
