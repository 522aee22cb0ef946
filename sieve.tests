import ./masks { unmentioned }

test "only the ends of a chunk and the group with a hit are left to scan" {
  var masks = Masks(4)
  class = masks.add_class()
  for position in 0..4 { masks.allow(position, class) }

  var classes = List.filled(2_000, unmentioned)
  classes[1_000..1_004].fill(class)
  ranges = suspects(
    masks,
    1,
    classes,
    proof_only(Place { search: Search { masks, stream: [], allowance: 1 }, start: 0 }),
  )
  expect ranges.map(range => (range.from, range.to)) == [(0, 16), (992, 1_008), (1_936, 2_000)]
}
