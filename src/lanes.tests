import ./helpers { cable, plant }

test "drawn cables are spread across each segment, and a rejected one has no lane" {
  lanes = of(review.run(plant(), [cable("B C"), cable("C R", 999), cable("D C"), cable("C")]))
  expect lanes.along("C").map(strand => (strand.cable, strand.first_lane))
    == [(0, -0.5), (2, 0.0), (3, 0.5)]
  expect lanes.between("B", "C") == [Strand { cable: 0, first_lane: 0.0, last_lane: -0.5 }]
  expect lanes.between("C", "B") == [Strand { cable: 0, first_lane: -0.5, last_lane: 0.0 }]
  expect lanes.along("R").is_empty() and lanes.between("C", "R").is_empty()
}

test "over 50 strands make a bundle, which spans their lanes at each end" {
  usual = Strand { cable: 0, first_lane: 0.0, last_lane: 0.25 }
  odd = Strand { cable: 1, first_lane: 0.5, last_lane: -0.75 }
  expect bundle_of(List.filled(50, usual)) is none

  bundle = bundle_of(List.filled(50, usual) + [odd]) else panic("there are 51")
  expect (bundle.lane(0.0, 0.0), bundle.lane(1.0, 0.0)) == (0.0, 0.5)
  expect (bundle.lane(0.0, 1.0), bundle.lane(1.0, 1.0)) == (-0.75, 0.25)
}
