benchmark SLUICE 2.150
benchmark CHURCH -0.420
level SLUICE D1 1.2021 400
level D1 D2 0.1402 650
level D2 D3 -0.0779 500
level D3 CHURCH -3.8351 800
level CHURCH D5 3.6120 600
level D5 SLUICE -1.0427 950
level D2 D5 -0.2998 1100
