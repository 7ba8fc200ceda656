# Two loops along a ring dike. The crossing from D2 to D4 was misread.
benchmark SLUICE 2.150
benchmark CHURCH -0.420
level SLUICE D1 1.2034 400
level D1 D2 0.1511 650
level D2 D3 -0.0876 500
level D3 CHURCH -3.8361 800
level CHURCH D4 3.7012 700
level D4 SLUICE -1.1305 900
level D2 D4 -0.2332 1200
