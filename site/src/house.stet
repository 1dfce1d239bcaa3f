// The rooms of the house, in the order that they're played. Each is drawn as sketch.stet describes,
// so this file gives the solutions away.

pub data Entry { key id: Text, name: Text, remark: Text, drawing: Text }
pub data Chapter { key title: Text, entries: List<Entry> }

pub const chapters: List<Chapter> = [
  Chapter { title: "Two deep", entries: first_rooms },
  Chapter { title: "Deeper into the house", entries: larger_rooms },
  Chapter { title: "Three deep", entries: three_deep },
  Chapter { title: "Sunken floors", entries: sunken_floors },
]

pub const entries: List<Entry> = chapters.flat_map(chapter => chapter.entries)

const first_rooms: List<Entry> = [
  Entry {
    id: "cupboard",
    name: "The Broom Cupboard",
    remark: "Three carpets, six squares. Drag them in until every square is exactly two carpets deep.",
    drawing: """
      222  .##  #..  ###
      222  .##  ###  #..
      """,
  },
  Entry {
    id: "pantry",
    name: "The Pantry",
    remark: "Don't try to finish one layer first. With my stock it can't be done.",
    drawing: """
      222  ..#  ##.  ##.  ..#
      222  ###  .#.  #..  ..#
      222  ..#  .#.  #..  ###
      """,
  },
  Entry {
    id: "porch",
    name: "The Porch",
    remark: "Start with the corners. Only a few carpets can reach into each.",
    drawing: """
      2222  ###.  ...#  .###  #...
      2222  ##..  ..##  ...#  ###.
      .22.  .#..  .##.  ....  ..#.
      """,
  },
  Entry {
    id: "landing",
    name: "The Landing",
    remark: "People hurry here in the dark, so no bumps, please.",
    drawing: """
      22..  ##..  ....  ....  ....  ##..
      2222  ##..  ....  .###  ..##  #...
      2222  ....  ..##  .#.#  ###.  #...
      .22.  ....  .##.  .#..  ..#.  ....
      """,
  },
  Entry {
    id: "study",
    name: "The Study",
    remark: "A plain rectangle. The professor says that it's trivial, but won't say how.",
    drawing: """
      2222  ###.  ...#  ....  ....  ####
      2222  ###.  ...#  ..##  ##..  ....
      2222  ....  ..##  ####  ##..  ....
      """,
  },
]

const larger_rooms: List<Entry> = [
  Entry {
    id: "cloister",
    name: "The Cloister",
    remark: "Mind the pillar. Carpets may go round it, but not up it.",
    drawing: """
      2222.  ##...  .....  .....  ####.  ..##.  .....
      2..22  #....  ...#.  .....  #....  ...##  ....#
      22222  ##...  ...#.  ###..  .....  ....#  ..###
      .222.  .#...  .###.  ..#..  .....  .....  ...#.
      """,
  },
  Entry {
    id: "kitchen",
    name: "The Kitchen",
    remark: "The cook carries soup across this floor. Think of the soup.",
    drawing: """
      222..  .....  ###..  .##..  .....  .....  #....
      222..  .....  #....  .##..  .##..  .....  #....
      22222  ..###  .....  ##...  ..#..  ...##  ##...
      .2222  ...##  .....  .....  .##..  ..###  .#...
      """,
  },
  Entry {
    id: "gallery",
    name: "The Long Gallery",
    remark: "Everyone looks at the pictures here, and nobody at their feet.",
    drawing: """
      .2222.  ......  ...#..  .##...  .#....  ...##.  ..#.#.
      222222  .....#  ...#..  ##....  ###...  ....##  ..###.
      222222  ...###  ####..  #.....  .##...  ....##  ......
      """,
  },
  Entry {
    id: "library",
    name: "The Library",
    remark: "Two layers, to keep the footsteps quiet.",
    drawing: """
      2222  ..##  ...#  ##..  ....  ....  ###.
      2222  ...#  ..##  ##..  ....  ##..  ..#.
      2222  ...#  ...#  #...  ##..  .##.  ..#.
      2222  ....  ..##  ....  ####  ##..  ....
      """,
  },
  Entry {
    id: "hall",
    name: "The Great Hall",
    remark: "Seven carpets, and the guests arrive at eight.",
    drawing: """
      ..22.  .....  .....  ..##.  .....  .....  .....  ..##.
      22222  ...##  ##...  ..#..  .....  ###..  .....  ...##
      22222  ..##.  ##...  ..#..  .....  ##...  ...##  ....#
      .222.  ..##.  .#...  .....  ..#..  .#...  ...#.  .....
      .222.  .....  .#...  .....  .###.  .....  ..##.  .....
      """,
  },
]

const three_deep: List<Entry> = [
  Entry {
    id: "nook",
    name: "The Reading Nook",
    remark: "This customer feels the cold. Three layers on every square, please.",
    drawing: """
      333  ##.  ###  ..#  ###  ...
      333  ##.  ..#  ###  ..#  ##.
      .33  ...  ..#  .#.  .##  .##
      """,
  },
  Entry {
    id: "attic",
    name: "The Attic",
    remark: "Three deep again. The biggest carpets have the fewest places to go.",
    drawing: """
      .33.  .##.  .##.  .##.  ....  ....
      3333  ..##  ###.  ####  ##..  ...#
      3333  ..##  ##..  ...#  ###.  ####
      """,
  },
  Entry {
    id: "nursery",
    name: "The Nursery",
    remark: "Three layers for a soft landing, all the way round the chimney.",
    drawing: """
      3333  ####  ...#  ##..  ..#.  ....  ####
      3.33  #..#  ..##  #...  #.#.  ..#.  ...#
      3333  ...#  ..##  ##..  ###.  ####  ....
      """,
  },
  Entry {
    id: "music",
    name: "The Music Room",
    remark: "The neighbors have asked for three layers. They've asked twice.",
    drawing: """
      3333  ....  ...#  ###.  ##..  ..##  ####
      3333  ####  .#.#  #...  .##.  ..##  #...
      3333  #..#  .###  ###.  .##.  ...#  #...
      """,
  },
  Entry {
    id: "tower",
    name: "The Tower",
    remark: "A princess sleeps here, and she notices everything.",
    drawing: """
      .33.  .#..  ....  .##.  ....  ....  ..#.  .##.
      3333  ##..  ...#  .###  #...  ..##  ..#.  ##..
      3333  #...  .###  ...#  ##..  .##.  ..##  #...
      .33.  ....  .##.  ....  .#..  ..#.  .##.  ....
      """,
  },
]

const sunken_floors: List<Entry> = [
  Entry {
    id: "well",
    name: "The Old Well",
    remark: "The middle square has sunk. It needs one more layer to come out level.",
    drawing: """
      222  #..  ##.  ..#  .##
      232  ##.  #..  .##  .##
      222  #..  ###  .##  ...
      """,
  },
  Entry {
    id: "bath",
    name: "The Bath House",
    remark: "They've drained the bath, and now they want it to disappear.",
    drawing: """
      2222  ....  .###  #...  ..##  ##..
      2332  ##..  ...#  ###.  ..##  .##.
      2222  ####  ..##  #...  ....  .#..
      """,
  },
  Entry {
    id: "stairs",
    name: "The Cellar Steps",
    remark: "Two steps down, so it's two, three and then four deep. I want a level top.",
    drawing: """
      2234  ####  ..##  ####  ....  ...#
      2234  ##.#  ..##  ...#  ###.  ..##
      223.  ....  .##.  ....  #.#.  ###.
      """,
  },
  Entry {
    id: "pit",
    name: "The Conversation Pit",
    remark: "It was all the fashion once. Fill it in.",
    drawing: """
      2222  .#..  .###  #...  #...  ....  ..##
      2332  .###  .#..  #...  ##..  ..#.  ..##
      2332  .##.  .#..  ##..  #...  ..##  ..##
      2222  ....  ....  ##..  ###.  ..##  ...#
      """,
  },
  Entry {
    id: "ballroom",
    name: "The Ballroom",
    remark: "A century of waltzing has worn a hollow. This is the last of my stock.",
    drawing: """
      .222.  .###.  .#...  .....  ..#..  .....  .....  ...#.  .....
      22322  ..##.  ##...  .....  .##..  #....  ....#  ..###  .....
      23332  ...#.  ###..  ...#.  .#...  ##...  ..###  ....#  ..#..
      22322  .....  #....  ...##  .#...  ###..  ..#..  ....#  ..##.
      .222.  .....  .....  ..##.  .....  .#...  .....  .....  .###.
      """,
  },
]
