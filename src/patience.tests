test "the touchy neighbor is the concert's number modulo 7, and starts with less" {
  (concert, touchy) = each(
    (0, Neighbor.critic),
    (8, :duchess),
    (2, :student),
    (3, :colonel),
    (4, :date),
    (5, :bishop),
    (6, :dentist),
    (4294967295, :colonel),
  )
  fresh = Patience.new(concert)
  expect fresh.touchy == touchy and fresh.left(touchy) == 80
  expect fresh.levels.count(level => level == 150) == 6
}

test "only those who hear a sneeze lose by it, and the others get nothing back" {
  worn = Patience { touchy: :critic, levels: [50; 7] }
  expect worn.after(54, 42).levels == [50, 44, 50, 50, 44, 50, 50]
}

test "patience stops at 0" {
  expect Patience.new(1).after(96, 0).levels == [72, 0, 66, 66, 60, 66, 72]
}

test "a hidden sneeze gives back 5, up to what each started with" {
  worn = Patience { touchy: :critic, levels: [78, 0, 80, 144, 145, 146, 150] }
  expect worn.after(44, each(38, 96)).levels == [80, 5, 85, 149, 150, 150, 150]
}
