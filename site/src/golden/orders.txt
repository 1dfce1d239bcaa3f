two-small-1
222.  ##..  ....  .##.  #.#.
2222  #...  .#..  ..##  ####
2222  ##..  ####  ..##  ....

two-medium-1
..22.  .....  ..##.  .....  .....  ..##.  .....
.2222  .##..  ...##  .#...  .....  ...##  ..#..
22222  ##...  .....  ##...  ..#.#  ...#.  ..###
22222  ##...  .....  ##...  ..###  ...#.  ..#.#

two-large-1
2222.  .....  .....  .....  ##...  ..##.  .....  .....  ####.
2222.  .....  .....  ...#.  #....  .###.  ##...  .....  ..#..
22222  .....  .....  .####  ##...  ..#..  #....  ...##  .....
22222  ..###  ##...  ....#  .#...  .....  #....  ..##.  .....
2222.  .##..  ####.  .....  .....  .....  #....  ...#.  .....

three-small-1
333.  ###.  ....  ....  ###.  ###.
333.  ##..  .##.  #...  #.#.  .##.
3333  ##..  ####  ####  ....  ..##

three-medium-1
333.  #.#.  ##..  ###.  .##.  ....  ....
3333  ###.  #...  ##..  ..##  ...#  .###
3333  .#..  ##..  #...  ..##  ####  ..##

three-large-1
3333  #...  .###  ....  ...#  ....  .###  #...  ###.
3333  ##..  ..##  .#..  ...#  ..##  ..#.  #...  ##..
3333  ##..  ....  .###  ...#  ..##  ..#.  ##..  #...
.333  ....  ....  .#.#  ..##  .###  ....  .##.  ....

sunken-small-1
.232  .#..  ..#.  ..##  .###
2332  .###  #.#.  ###.  .#.#
222.  ..#.  ###.  ##..  ....

sunken-medium-1
.222  ....  ....  ....  ...#  .##.  .###
2332  ##..  ....  #.#.  .###  ..##  .#..
2332  #...  ..#.  ####  ...#  .##.  .#..
222.  ###.  ###.  ....  ....  ....  ....

sunken-large-1
23222  .##..  ....#  ####.  .....  .....  ...##  ##...  .....
33322  ##...  ..###  ..#..  #....  .....  .####  ##...  .....
23222  #....  ...#.  .....  ###..  .....  ....#  .#...  .####
2222.  .....  .....  .....  ##...  ####.  .....  .....  ..##.
