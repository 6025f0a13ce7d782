title: Maple Street Block Party
players: 200
minutes: 60
numbers: 75 by column

# From the smallest prize to the biggest
prize: Tomato plant
prize: Apple pie
prize: Car wash
prize: Movie tickets
prize: Dinner for two
prize: Bicycle

pattern: line
pattern: four corners
pattern: postage stamp
pattern: X
pattern: plus
pattern: frame
pattern: blackout

# Either of these two shapes wins.
pattern: Kite
  ...XX  XX...
  ...XX  XX...
  ..X..  ..X..
  .X...  ...X.
  X....  ....X
