cupboard
222  ##.  ###  ..#
222  ##.  ..#  ###

pantry
222  ..#  .#.  #..  ..#
222  ###  .#.  ###  ..#
222  ..#  .##  ...  ###

porch
2222  .#..  ...#  .##.  ..##
2222  .###  ..##  .#..  ..#.
.22.  .##.  .##.  .#..  .##.

landing
22..  ....  #...  ##..  #...  ....
2222  ##..  ##..  #...  ###.  ....
2222  ##..  .#..  ###.  .#..  ###.
.22.  ....  ....  ....  .#..  ..#.

study
2222  ....  .##.  ####  .##.  ....
2222  ###.  .#..  ##..  .##.  ####
2222  ###.  .#..  ....  ....  ....

cloister
2222.  .....  #....  .....  ####.  ..##.  .....
2..22  .....  #....  ...#.  #....  ...##  ...#.
22222  .#.##  ###..  ...#.  .....  ....#  .###.
.222.  .###.  .....  ..##.  .....  .....  ..#..

kitchen
222..  .....  #....  .....  .....  .....  .#...
222..  ##...  #....  .##..  .....  .##..  .#...
22222  ###..  ##...  .###.  ..#.#  .##..  .##..
.2222  .....  .....  ...#.  ..###  ..#..  ..#..

gallery
.2222.  ......  ....#.  ..##..  ....#.  ...##.  ......
222222  ###...  ....#.  ...##.  ...###  ...##.  .###..
222222  #.....  .####.  ....#.  ....##  ....##  .#.#..

library
2222  ....  ####  ....  ....  ##..  ....
2222  ..##  .#.#  .#..  ....  .##.  #...
2222  ...#  ....  ##..  ####  ##..  #...
2222  ...#  ....  ##..  ..##  ....  ###.

hall
..22.  .....  .....  .....  .....  ...#.  .....  ..#..
22222  #....  .#...  .....  .#...  ...##  ..##.  .##..
22222  ###..  .#...  .#...  ##...  ..###  ..#..  ##...
.222.  .##..  .##..  .###.  .#...  .....  .##..  .....
.222.  .....  .##..  .....  .....  .....  .....  .....

nook
333  .##  ###  .#.  ###  ..#
333  .##  ..#  ##.  ..#  .##
.33  ...  ..#  .##  .##  .#.

attic
.33.  .##.  .##.  .##.  ....  ....
3333  ..##  ###.  ####  ##..  ####
3333  ..##  ##..  ...#  ###.  #...

nursery
3333  #...  ..##  ..##  ..#.  ....  ....
3.33  #..#  ..##  ..#.  #.#.  ..#.  #...
3333  ####  ..#.  ..##  ###.  ####  ####

music
3333  ####  ...#  .###  ##..  ..##  ####
3333  #..#  .#.#  .#..  .##.  .###  #...
3333  ....  .###  .###  .##.  ....  #...

tower
.33.  ....  ....  .#..  ..#.  ....  ..#.  ....
3333  .##.  ..##  .###  ..##  .#..  ..#.  ..##
3333  ..##  .###  ..##  ...#  ###.  ..##  .##.
.33.  ....  .#..  ....  ....  ..#.  .##.  .#..

well
222  #..  ###  ##.  ...
232  ##.  ..#  ###  ##.
222  #..  .##  ...  ##.

bath
2222  ##..  ..#.  #...  .##.  .##.
2332  ####  #.#.  ###.  .##.  ..##
2222  ....  ###.  #...  ....  ..#.

stairs
2234  #.##  .##.  ####  ##..  ...#
2234  ####  .##.  ...#  .#..  ..##
223.  ....  ##..  ....  ##..  ###.

pit
2222  ....  .###  ....  ....  ....  ##..
2332  #...  .#..  ####  ####  ###.  ##..
2332  ###.  .#..  ##..  #.#.  ##..  ##..
2222  ##..  ....  ....  #...  ....  .#..

ballroom
.222.  .###.  .....  .#...  .#...  ..#..  .....  .....  .....
22322  .##..  ....#  .###.  ##...  .###.  .....  ..###  ...##
23332  .#...  ..###  ..#..  #....  ..##.  ....#  .##..  ..###
22322  .....  ...##  .....  #....  ...#.  ..###  ..#..  ....#
.222.  .....  ...#.  .....  .....  .....  ..#..  .....  .....

two-small-1
222.  ##..  ....  ##..  ....
2222  #...  .#..  .##.  ####
2222  ##..  ####  .##.  .#.#

two-medium-1
..22.  .....  .....  ...#.  .....  ..#..  ..#..
.2222  ...##  .....  ..##.  ...##  .####  ..###
22222  ...##  ##...  ..##.  ....#  .#...  ..#.#
22222  ..##.  .##..  .....  ...##  .....  .....

two-large-1
2222.  ..##.  ####.  #....  .....  .#...  .##..  .....  .....
2222.  ###..  ..##.  ####.  .....  ###..  .#...  .##..  ####.
22222  .....  .....  .#...  .....  ##...  .#...  ##...  ..#..
22222  .....  .....  .....  .###.  .....  .#...  .#...  .....
2222.  .....  .....  .....  ##.#.  .....  .....  .....  .....

three-small-1
333.  ###.  ....  ....  #.#.  ###.
333.  ###.  .##.  #...  ###.  .##.
3333  ..#.  ####  ####  ....  ..##

three-medium-1
333.  .##.  .##.  ..#.  ..#.  ....  ..#.
3333  ##..  ..#.  .##.  ###.  ####  .##.
3333  .##.  .##.  ###.  ##..  #...  .##.

three-large-1
3333  ....  ..#.  ..##  ...#  .#..  ###.  ##..  ...#
3333  .##.  .##.  ..#.  ...#  .###  .#..  .##.  ..##
3333  ###.  .##.  .###  ...#  .###  .#..  ..#.  .###
.333  ....  ....  ....  ..##  ....  ....  ..#.  ....

sunken-small-1
.232  ..#.  .###  ..##  .#.#
2332  ..##  .#.#  .###  .###
222.  .##.  .#..  ##..  ....

sunken-medium-1
.222  ....  .###  ..##  ....  ..#.  ....
2332  ##..  .#..  ..#.  ###.  .###  #...
2332  #...  ....  ..##  .#..  .#.#  #...
222.  ###.  ....  ..#.  .#..  ....  ###.

sunken-large-1
23222  ....#  .....  .#...  ###..  ####.  .#...  ..##.  ...#.
33322  ...##  .##..  .#...  ##...  .....  .####  .###.  ..##.
23222  ..##.  ..##.  ##...  .#...  .....  .##..  .....  ..##.
2222.  .....  ..#..  .#...  .....  .....  .....  .....  ...#.
