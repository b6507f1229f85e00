fn changed(count: Quantity, from: BottleSize, to: BottleSize, packing: Packing) -> Bottles {
  held = Bottles { half: 12, bottle: 12, magnum: 3 }
  convert(held, SizeChange { from, to, count }, packing, CaseSizes {
    half: 12,
    bottle: 3,
    magnum: 3,
  })
}

test "loose bottles convert whenever the volume is exact" {
  expect changed(1, :bottle, :half, :loose) == Bottles { half: 14, bottle: 11, magnum: 3 }
  expect changed(4, :half, :magnum, :loose) == Bottles { half: 8, bottle: 12, magnum: 4 }
  expect changed(3, :magnum, :bottle, :loose) == Bottles { half: 12, bottle: 18, magnum: 0 }
  expect changed(3, :bottle, :magnum, :loose) fails :not_whole_bottles
  expect changed(4, :magnum, :bottle, :loose) fails :too_few_bottles
  expect changed(1, :half, :half, :loose) fails :same_size
}

test "cases convert only to whole cases" {
  expect changed(6, :bottle, :magnum, :cases) == Bottles { half: 12, bottle: 6, magnum: 6 }
  expect changed(3, :bottle, :half, :cases) fails :not_whole_cases
  expect changed(6, :half, :bottle, :cases) fails :not_whole_cases
}
