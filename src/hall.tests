test "a sneeze fades with each row and seat that it crosses" {
  expect Neighbor.all.map(neighbor => neighbor.loudness_of(60)) == [42, 54, 48, 48, 54, 48, 42]
}

test "a tie with the music is hidden, and one more is heard" {
  expect who_hears(60, 54).is_empty()
  expect who_hears(60, 53) == [:duchess, :date]
  expect who_hears(60, 48) == [:duchess, :date]
  expect who_hears(60, 47) == [:duchess, :student, :colonel, :date, :bishop]
  expect who_hears(60, 41) == Neighbor.all
}

test "a sneeze that dies out isn't heard, even in silence" { expect who_hears(6, 0).is_empty() }

test "everyone has a seat of their own" {
  seats = Set.of(Neighbor.all.map(neighbor => (Int(neighbor.row), Int(neighbor.seat))))
  expect seats.size == Neighbor.all.size and not seats.has((your_row, your_seat))
}
