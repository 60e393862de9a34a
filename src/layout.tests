test "the reverse map finds a page's aliases, and the writers that share it" {
  var rng = random.new(1)
  layout = Layout.new(3, [[2, 0, 2], [2]], edit rng)

  expect layout.addresses[0] == [Address { writer: 0, virtual_page: 1 }]
  expect layout.addresses[1].is_empty()
  expect layout.addresses[2].map(address => (address.writer, address.virtual_page))
    == [(0, 0), (0, 2), (1, 0)]
}

test "a random layout has the sizes that were asked for, and uses each frame once" (seed: Int) {
  var rng = random.new(seed)
  layout = Layout.random(70, 3, 5, edit rng)

  expect layout.stage_1.map(row => row.size) == [5, 5, 5]
  expect layout.frames.sorted() == List.filled_by(70, frame => Size(frame))
  expect not layout.frames.is_sorted()
}
