import random

test "a long pattern's later blocks are only kept near a hit" {
  // Four symbols, as in DNA, keep the table's cells low, which makes a block hard to rule out.
  var rng = random.new(1)
  pattern = List.filled_by(1_000, _ => Class(1 + rng.below(4)))
  noise = List.filled_by(2_000, _ => Class(1 + rng.below(4)))

  var masks = Masks(pattern.size)
  for _ in 0..4 { _ = masks.add_class() }
  for position, class in pattern { masks.allow(position, class) }

  var column = Column(masks, 5), endings = List<Ending>()
  column.scan(masks, noise, edit endings)
  expect column.blocks.size == 1
  column.scan(masks, pattern, edit endings)
  expect column.blocks.size == 16 and endings.last() == Ending { end: 3_000, errors: 0 }
  column.scan(masks, noise, edit endings)
  expect column.blocks.size == 1
}
