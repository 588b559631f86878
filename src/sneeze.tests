fn after_ticks(take sneeze: Sneeze, ticks: Int) -> Sneeze {
  var later = sneeze
  for _ in 0..ticks { later.build() }
  later
}

test "each move shifts and grows the sneeze by its exact amount" {
  var sneeze = Sneeze.new(40, 20)
  expect sneeze.attempt(:pinch) is none and (sneeze.due_in, sneeze.size) == (30, 48)
  expect sneeze.attempt(:breathe) is none and (sneeze.due_in, sneeze.size) == (33, 54)
  expect sneeze.attempt(:glance) is none and (sneeze.due_in, sneeze.size) == (31, 54)
}

test "the last chance is the tick before the point of no return" {
  expect after_ticks(Sneeze.new(40, 20), 15).refusal(:pinch) is none
  expect after_ticks(Sneeze.new(40, 20), 16).refusal(each(Move.all)) == :past_no_return
}

test "a second pinch has to wait five ticks, but a breath doesn't" {
  var sneeze = Sneeze.new(40, 20)
  _ = sneeze.attempt(:pinch)
  expect sneeze.refusal(:breathe) is none
  expect after_ticks(sneeze, 4).refusal(:pinch) == :still_pinching
  expect after_ticks(sneeze, 5).refusal(:pinch) is none
}

test "a sneeze can grow to the limit and no further, and can still be provoked" {
  var sneeze = Sneeze.new(42, 22)
  for _ in 0..8 { expect sneeze.attempt(:breathe) is none }
  expect sneeze.attempt(:pinch) == :too_large
  expect sneeze.attempt(:breathe) is none and sneeze.size == 96
  expect sneeze.attempt(:breathe) == :too_large
  expect sneeze.attempt(:glance) is none
}

test "staring at the lights stops short of the point of no return" {
  fuse = each(20, 21)
  var sneeze = Sneeze.new(40, fuse)
  for _ in 0..30 { _ = sneeze.attempt(:glance) }
  expect sneeze.refusal(:glance) == :too_close
  expect sneeze.no_return_in() == if fuse == 20 { 2 } else { 3 }
}
