# Six data blocks in two groups. Each group has a local parity, and two more parities cover it all.
prime 257
racks r1 r2 r3 r4

data a b in r1
data c d in r2
data e f in r3

parity abc in r3 = a + b + c
parity def in r1 = d + e + f
parity g1 in r4 = a + 2*b + 3*c + 4*d + 5*e + 6*f
parity g2 in r4 = a + 4*b + 9*c + 16*d + 25*e + 36*f

failure power-cut = r2
