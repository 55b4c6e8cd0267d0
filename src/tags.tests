import ./helpers { cable, plant }

test "tags count the drawn cables, and mark where one was rejected" {
  schedule = [cable("C D", diameter: 20), cable("B C"), cable("C R", 500), cable("D", diameter: 21)]
  shaped = shapes.of(plant())
  tags =
    tags_of(plant(), shaped, review.run(plant(), schedule), sights.of(shaped), views.of(plant()))
  expect tags.map(tag => tag.title).join("; ")
    == "A: 0 cables; B: 1 cable; C: 2 cables; D: 1 cable; R: 0 cables; U: 0 cables; V: 0 cables; "
      + "X: 0 cables; TEE r=600; FOOT r=450; HEAD r=300; BEND r=200"
  expect tags.filter(tag => tag.is_at_fault).map(tag => tag.title) == ["D: 1 cable", "FOOT r=450"]
  expect tags[0].detail == "EL 3000"
  expect tags[2].detail == "EL 3000, 40% full"
  expect tags[3].detail == "EL 3000 to 0, 50% full"
}

test percent_full {
  0.001, 1_000_000_000_000             => 1
  250, 1000                            => 25
  250.001, 1000                        => 26
  1_000_000_000_000, 1_000_000_000_000 => 100
}

test "a plant whose tags have room isn't enlarged" {
  arranged = arrange(plant(), shapes.of(plant()), review.run(plant(), []))
  expect arranged.flaws == 0 and arranged.size == views.of(plant()).size
}
