# Seen from above, the body is a heart whose two lobes point toward +x. Tipped that way, the last
# of the perfume divides between them.
name Cœur
fill 15
tube 1.4
bend 15

hold 20
hold 50 weight 2
hold 80

outline 0
  -13.2 0; -7.2 6.6; -1.2 11.4; 4.8 13.2; 9.6 11.4; 11.4 7.2; 9.6 3
  4.8 0; 9.6 -3; 11.4 -7.2; 9.6 -11.4; 4.8 -13.2; -1.2 -11.4; -7.2 -6.6
outline 6
  -19.8 0; -10.8 9.9; -1.8 17.1; 7.2 19.8; 14.4 17.1; 17.1 10.8; 14.4 4.5
  7.2 0; 14.4 -4.5; 17.1 -10.8; 14.4 -17.1; 7.2 -19.8; -1.8 -17.1; -10.8 -9.9
outline 14
  -22 0; -12 11; -2 19; 8 22; 16 19; 19 12; 16 5
  8 0; 16 -5; 19 -12; 16 -19; 8 -22; -2 -19; -12 -11
outline 22
  -17.6 0; -9.6 8.8; -1.6 15.2; 6.4 17.6; 12.8 15.2; 15.2 9.6; 12.8 4
  6.4 0; 12.8 -4; 15.2 -9.6; 12.8 -15.2; 6.4 -17.6; -1.6 -15.2; -9.6 -8.8
outline 30
  4 0; 3.5 2; 2 3.5; 0 4; -2 3.5; -3.5 2; -4 0
  -3.5 -2; -2 -3.5; 0 -4; 2 -3.5; 3.5 -2
outline 40
  4 0; 3.5 2; 2 3.5; 0 4; -2 3.5; -3.5 2; -4 0
  -3.5 -2; -2 -3.5; 0 -4; 2 -3.5; 3.5 -2
