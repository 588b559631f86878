test "the expert gets through a whole evening unheard" (seed: Int) {
  var tonight = Evening.new(seed)
  while not tonight.is_over() { hide_next_tickle(edit tonight) }
  expect tonight.landings.size >= 7 and tonight.heads_turned() == 0
}
