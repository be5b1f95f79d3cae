fn Source.all_items(self) -> List<Item> {
  List.filled_by(@size() else panic("the source is endless"), position => @item(position))
}

fn tail_of(size: Size) -> Tail { Tail { size, reuse_items: true } }

test "a source is ended, changed and continued at a position" {
  source = Source.finite([1, 2, 3], [9])
  expect source.variations(1, tail_of(3)).map(varied => varied.all_items())
    == [[1], [1, 9, 3], [1, 1, 3], [1, 9, 9, 9], [1, 1, 1, 1], [1, 9, 1, 9]]
}

test "varying the end adds items" {
  expect Source<Int>.finite([], [9]).variations(0, tail_of(2)).map(varied => varied.all_items())
    == [[], [9], [9, 9], [9, 9]]
}

test "no variation changes what comes before it" (items: List<u8>, pick: u8, tail_size: u8) {
  position = Int(pick) % (items.size + 1)
  for varied in Source.finite(items, [0, 1]).variations(position, tail_of(tail_size)) {
    expect varied.all_items()[..position] == items[..position]
  }
}

test "a source is resized at its far end" {
  source = Source.finite([1, 2], [8, 9])
  expect [0, 1, 2, 5].map(size => source.resized(size).all_items())
    == [[], [1], [1, 2], [1, 2, 8, 9, 8]]
}

test "a lookalike keeps what was read, and the size if a hint gave that away" {
  source = Source.finite([1, 2, 3], [9])
  expect source.lookalike(1, false, tail_of(4)).all_items() == [1, 9, 1, 9, 1]
  expect source.lookalike(1, true, tail_of(4)).all_items() == [1, 9, 1]
  expect source.without_hints().lookalike(1, true, tail_of(4)).all_items() == [1, 9, 1, 9, 1]
  expect source.lookalike(4, false, tail_of(4)).all_items() == [1, 2, 3]
}

test "a source with loose hints keeps them at each size that they allow" {
  source = Source.finite([1, 2, 3], [8, 9]).with_loose_hints()
  stretched = List.filled_by(7, size => source.stretched(0, size, 1)).filter_map(each => each)
  expect stretched.map(each => each.all_items()) == [[1, 2], [1, 2, 3], [1, 2, 3, 9]]
  read = each(0..=5)
  expect stretched.all(each => each.size_hint(read) == source.size_hint(read))
}
