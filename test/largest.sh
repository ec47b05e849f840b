#!/bin/sh
# Runs the built program, $PROGRAM, on codes of ten positions whose answers follow from smaller ones.
set -eu

expect_line() {
  tr -s ' ' < out | sed 's/^ //' | grep -qxF -- "$1" || { echo "expected '$1' in:"; tail -n 30 out; exit 1; }
}

# Two five-qubit codes side by side survive only if both do, so their counts multiply:
# (1 + 15x + 60x^3 + 135x^4 + 45x^5)^2.
for check in XZZXI IXZZX XIXZZ ZXIXZ; do printf '%s\n' "${check}IIIII" "IIIII${check}"; done > pair
"$PROGRAM" pair --rate 0.1 > out
expect_line '10 positions, 8 independent checks, 2 stored qubits, distance 3'
expect_line '2 405 225 180'
expect_line '10 59049 2025 57024'
expect_line 'all 1048576 65536 983040'
expect_line 'pair 2 1.52695e-01 1.52695e-01 1.90000e-01 helps'

# If one of them fails with the chance f, the pair fails with the chance 1 - (1 - f)^2. That holds
# for their tuned tables too.
expect_line '20*p^2 - 400/9*p^3 - 580/9*p^4 + 11744/27*p^5 - 68800/81*p^6 + 71680/81*p^7 - 128000/243*p^8 + 40960/243*p^9 - 16384/729*p^10'
"$PROGRAM" pair --tune 0.8 --rate 0.8 > out
expect_line '1 - 100/9*p^4 + 4000/81*p^5 - 68800/729*p^6 + 71680/729*p^7 - 128000/2187*p^8 + 40960/2187*p^9 - 16384/6561*p^10'
expect_line 'pair 2 9.37408e-01 9.37408e-01 9.60000e-01 helps'

# The most groups: each error is one of its own.
echo IIIIIIIIII > bare
"$PROGRAM" bare --rate 1e-999 > out
expect_line 'all 1048576 1 1048575'
expect_line '10*p - 45*p^2 + 120*p^3 - 210*p^4 + 252*p^5 - 210*p^6 + 120*p^7 - 45*p^8 + 10*p^9 - p^10'
expect_line 'bare 10 1.00000e-998 1.00000e-998 1.00000e-998 no change'

# The most signals, from all 1,024 patterns of I and Z, of which ten are independent.
printf '%s\n' I Z > full
for _ in 2 3 4 5 6 7 8 9 10; do
  sed 'h; s/$/I/; p; g; s/$/Z/' full > longer
  mv longer full
done
"$PROGRAM" full --tune 1e-999 > out
expect_line '10 positions, 10 independent checks, 0 stored qubits, no distance'
expect_line 'all 1048576 1048576 0'
test "$(grep -E '^[01]{1024}  [IX]{10}$' out | cut -d ' ' -f 1 | sort -u | wc -l)" -eq 1024

# Three mixes and three rates, on each of those codes. With one letter alone, a five-qubit code is
# a vote of five, which fails with the chance f = 10p^3 - 15p^4 + 6p^5, and at 0.1 that's 0.00856.
mixes='--mix 0:0:1 --mix 1:1:100 --mix 100:1:1 --rate 0.001 --rate 0.01 --rate 0.1'
"$PROGRAM" pair $mixes > out
expect_line '20*p^3 - 30*p^4 + 12*p^5 - 100*p^6 + 300*p^7 - 345*p^8 + 180*p^9 - 36*p^10'
expect_line 'all 1048576 65536 983040 - - -'
expect_line 'pair 2 1.70467e-02 1.70467e-02 1.90000e-01 helps'

"$PROGRAM" bare $mixes > out
test "$(grep -c '^10\*p - 45\*p^2 .* - p^10$' out)" -eq 3
expect_line '10 59049 0 59049 1.00000e+00 1.00000e+00 1.00000e+00'

"$PROGRAM" full $mixes > out
expect_line '10 59049 59049 0 0 0 0'

# The longest exponents. At the rate 1, the best guess is that every position has a Z, and it's
# wrong if any of the ten has a Y or an X.
"$PROGRAM" bare --mix 1e-999:1:1e999 --tune 1 --rate 1 > out
expect_line '0 ZZZZZZZZZZ'
expect_line 'bare 10 1.00000e-998 1.00000e-998 1.00000e+00 helps'

# The likeliest errors. Under Zs alone, each of the pair's 256 signals gets Zs alone.
"$PROGRAM" pair $mixes --likeliest > out
expect_line '00000001 IIIIIIZIIZ'
test "$(grep -cE '^[01]{8}  [IZ]{10}$' out)" -eq 256
expect_line 'pair 2 1.70467e-02 1.70467e-02 1.90000e-01 helps'

# A Y trips the same checks as an X here, and is likelier. With no checks, a million groups compete.
"$PROGRAM" full --mix 1e-999:1:1e999 --tune 1e-999 --likeliest > out
test "$(grep -cE '^[01]{1024}  [IY]{10}$' out)" -eq 1024
"$PROGRAM" bare --mix 1:2:2 --tune 1 --likeliest > out
expect_line '0 YYYYYYYYYY'
