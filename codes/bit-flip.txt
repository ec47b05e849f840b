# The three-qubit repetition code. It corrects one X, and no Z.
ZZI
IZZ
