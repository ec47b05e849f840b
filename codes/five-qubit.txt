# The smallest code that corrects any single error.
XZZXI
IXZZX
XIXZZ
ZXIXZ
