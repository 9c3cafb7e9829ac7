# A plain box, 40 by 24 mm and 50 mm high.
fill 40
tube 1.6
bend 25
hold 30 toward 20
outline 0
  -20 -12; 20 -12; 20 12; -20 12
outline 50
  -20 -12; 20 -12; 20 12; -20 12
