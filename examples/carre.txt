# A square flask with sloping shoulders and a round neck.
name Carré
fill 50
tube 1,6
bend 25

hold 0
hold 35 toward 0 weight 3

outline 0
  -20 -12; 20 -12; 20 12; -20 12
outline 55
  -20 -12; 20 -12; 20 12; -20 12
outline 62
  5 0; 3,5 3,5; 0 5; -3,5 3,5; -5 0; -3,5 -3,5; 0 -5; 3,5 -3,5
outline 72
  5 0; 3,5 3,5; 0 5; -3,5 3,5; -5 0; -3,5 -3,5; 0 -5; 3,5 -3,5
