import ./points { Band }
import ./samples { span, stamp }

fn scored(along: Span, across_cm: Width) -> List<(Span, Points)> {
  bands: List<Band> = [
    Band { kind: "SLUB", up_to_cm: 7, points: 1 },
    Band { kind: "SLUB", points: 4 },
  ]
  sighting = Sighting { kind: "SLUB", span: along, across_cm }
  sighting.score(PointsTable { bands }, 1, stamp()).map(found => (found.span, found.points))
}

test "a flaw is scored by its larger dimension" {
  expect scored(span(10, 17), 7) == [(span(10, 17), 1)]
  expect scored(span(10, 18), 1) == [(span(10, 18), 4)]
  expect scored(span(10, 11), 150) == [(span(10, 11), 4)]
}

test "a running flaw scores for each meter that it starts" {
  expect scored(span(50, 150), 1) == [(span(50, 150), 4)]
  expect scored(span(50, 251), 1) == [(span(50, 150), 4), (span(150, 250), 4), (span(250, 251), 4)]
}
