test "there are 336 situations, and none is listed twice" {
  // Six neighbors of four kinds can be chosen in 84 ways, around each of four centers.
  expect all_situations().size == 336
  expect Set.of(all_situations()).size == 336
}

test "the neighbors that aren't plants are bare" {
  situation = Situation { center: :puff, ferns: 1, bells: 3 }
  expect Cell.all.map(kind => situation.count(kind)) == [2, 1, 3, 0]
}
