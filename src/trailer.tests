fn sample(length: Length) -> Trailer {
  Trailer {
    length,
    width: 2.5,
    height: 2.0,
    row_length: 1.0,
    pallets_per_row: 2,
    wall_thickness: 0.1,
    insulation: Insulation { body: 0.5, doors: 0.8, walls: 1.5 },
  }
}

test "a wall can cost a row" {
  expect [1, 2, 3].map(count => sample(13.1).rows(count)) == [13, 13, 12]
  expect Trailer { ..sample(1.0), wall_thickness: 1.0 }.rows(3) == 0
}

test "walls stand behind rows, and the spare length is at the doors" {
  expect sample(13.4).spans([5, 4, 4])
    == [Span { from: 0.0, to: 5.0 }, Span { from: 5.1, to: 9.1 }, Span { from: 9.2, to: 13.4 }]
  expect sample(13.4).spans([13]) == [Span { from: 0.0, to: 13.4 }]
}

test "the front has the nose to cool too, and the rear has the doors" {
  trailer = sample(13.4)

  // The girth is 9 m, and each end is 5 m².
  expect trailer.spans([5, 4, 4]).map(span => trailer.to_outside(span)) == [25_000, 18_000, 22_900]
  expect trailer.to_outside(Span { from: 0.0, to: 13.4 }) == 66_800
  expect trailer.through_wall() == 7_500
}

test "a conductance is rounded up" {
  insulation = Insulation { body: 0.333, doors: 0.777, walls: 1.111 }
  trailer = Trailer { ..sample(13.4), width: 2.501, insulation }

  // Each end is 5.002 m², and a meter of the body is 9.002 m².
  expect trailer.through_wall() == 5_558                             // From 5,557.222.
  expect trailer.to_outside(Span { from: 0.0, to: 2.0 }) == 7_661    // From 7,660.998.
  expect trailer.to_outside(Span { from: 2.0, to: 5.0 }) == 8_993    // From 8,992.998.
  expect trailer.to_outside(Span { from: 12.4, to: 13.4 }) == 6_885  // 2,997.666 and 3,886.554.
}

test "any trailer's conductances are in the solver's range" (trailer: Trailer) {
  expect trailer.to_outside(Span { from: 0.0, to: trailer.length }) > 0
  expect trailer.through_wall() > 0
}
