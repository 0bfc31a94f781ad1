fn gap(low: Size, high: Size, length: u32) -> Gap { Gap { low, high, length } }

test "a part is deduced from the whole and the other part" {
  levels = Levels.of(4, [gap(0, 2, 1000), gap(0, 1, 300)])
  expect levels.distance(1, 2) == 700 and levels.distance(2, 1) == -700
  expect levels.distance(2, 3) is none
}

test "overlapping distances determine one that none of them contains" {
  levels = Levels.of(4, [gap(0, 2, 500), gap(1, 3, 600), gap(0, 3, 900)])
  expect levels.distance(1, 2) == 200
}

test "a distance that repeats the others is accepted, and one that contradicts them isn't" {
  expect Levels.of(3, [gap(0, 1, 3), gap(1, 2, 4), gap(0, 2, 7)]).distance(0, 2) == 7
  expect Levels.of(3, [gap(0, 1, 3), gap(1, 2, 4), gap(0, 2, 8)]) fails Conflict {
    stated: 8,
    implied: 7,
  }
}
