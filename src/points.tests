test "a flaw gets the points of the smallest band that it fits, in any order of the bands" {
  bands: List<Band> = [
    Band { kind: "SLUB", points: 4 },
    Band { kind: "SLUB", up_to_cm: 7, points: 1 },
    Band { kind: "SLUB", up_to_cm: 15, points: 2 },
    Band { kind: "HOLE", up_to_cm: 2, points: 2 },
  ]
  scores = PointsTable { bands: each(bands, bands.reversed()) }
  for (size, points) in [(1, 1), (7, 1), (8, 2), (15, 2), (16, 4), (500_000, 4)] {
    expect scores.score("SLUB", size) == points
  }

  expect scores.score("HOLE", 2) == 2
  expect scores.score("HOLE", 3) is none
  expect scores.score("STAIN", 1) is none
}

test "a table can't be empty, or give one flaw two scores" {
  bands = each("", `{"kind":"HOLE","points":2},{"kind":"HOLE","points":4}`)
  expect json.try_decode<PointsTable>("\{\"bands\":[{bands}]}") is none
}
