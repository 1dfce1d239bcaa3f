const domino = [Cell { x: 0, y: 0 }, Cell { x: 1, y: 0 }]

expect filled(domino) == "M0 0h100v100h-100zM100 0h100v100h-100z"
expect edges(domino) == "M0 0h100M0 100h100M0 0v100M100 0h100M100 100h100M200 0v100"
expect far_faces([Cell { x: 0, y: 1 }, Cell { x: 0, y: 2 }], 10, 40) == "M0 60h100v30h-100z"
expect stamped(domino, "h1") == "M50 50h1M150 50h1"

test "a border is left open where the carpet goes on" {
  expect inset(domino[..1], domino, 10) == "M10 10h90v80h-90z"
  expect inset(domino[..1], domino[..1], 10) == "M10 10h80v80h-80z"
}

test "a border turns an inside corner" {
  ell = domino[..] + [Cell { x: 0, y: 1 }]
  expect inset(domino[..1], ell, 10) == "M10 10h90v80h-90zM10 90h80v10h-80z"
}
