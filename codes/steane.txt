# Steane's seven-qubit code.
IIIXXXX
IXXIIXX
XIXIXIX
IIIZZZZ
IZZIIZZ
ZIZIZIZ
