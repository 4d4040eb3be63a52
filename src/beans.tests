import ./helpers { row, score_by_hand }

test "a score counts beans in the right place and in the wrong one" {
  expect score(row("abcd"), row("abcd")) == Score { placed: 4, misplaced: 0 }
  expect score(row("abcd"), row("dcba")) == Score { placed: 0, misplaced: 4 }
  expect score(row("abcd"), row("aceb")) == Score { placed: 1, misplaced: 2 }
  expect score(row("abc"), row("def")) == Score { placed: 0, misplaced: 0 }
}

test "a repeated kind is never counted twice" {
  expect score(row("aaaa"), row("abcd")) == Score { placed: 1, misplaced: 0 }
  expect score(row("aabb"), row("ccad")) == Score { placed: 0, misplaced: 1 }
  expect score(row("abcd"), row("eaaa")) == Score { placed: 0, misplaced: 1 }
  expect score(row("aaab"), row("abaa")) == Score { placed: 2, misplaced: 2 }
}

test "a score matches one that's made by hand" (cups: List<(Kind, Kind)>) {
  guess = cups.map(pair => pair.0)
  hidden = cups.map(pair => pair.1)
  expect score(guess, hidden) == score_by_hand(guess, hidden)
}
