// Beans, rows of them, and how a guess at a row is scored.

pub type Kind = plain | black | striped | spotted | half | starred

pub type Row = List<Kind>

// Only then is the size of a list the number of rows in it.
pub spec fn has_no_repeats(rows: [Row]) -> Bool { rows.all_distinct(row => row) }

pub data Score { placed: Int, misplaced: Int }

// The number of cups where both rows have the same kind.
pub spec fn same_places(guess: [Kind], hidden: [Kind]) -> Int {
  range_list(0, guess.size).count(cup => guess.get(cup) == hidden.get(cup))
}

// The most pairs of like beans that two rows can make, when no bean is in two pairs.
pub spec fn most_pairs(guess: [Kind], hidden: [Kind]) -> Int {
  Kind.all.sum(kind => min(guess.count(bean => bean == kind), hidden.count(bean => bean == kind)))
}

pub proof fn same_beans_all_pair(guess: [Kind], hidden: [Kind]) {
  claim if is_permutation(guess, hidden) { most_pairs(guess, hidden) == guess.size }
}

pub spec fn is_true_score(marks: Score, guess: [Kind], hidden: [Kind]) -> Bool {
  marks.placed == same_places(guess, hidden)
    and marks.placed + marks.misplaced == most_pairs(guess, hidden)
}

pub fn score(guess: [Kind], hidden: [Kind]) -> Score {
  require guess.size == hidden.size
  claim is_true_score(result, guess, hidden)

  // A pupil never sees a negative count, or more marks than there are beans.
  claim result.placed >= 0 and result.misplaced >= 0
  claim result.placed + result.misplaced <= guess.size

  var placed = 0
  for cup, kind in guess {
    invariant placed <= most_pairs(guess[..cup], hidden[..cup])

    if kind == hidden[cup] { placed += 1 }
  }

  Score { placed, misplaced: pair_off(guess, hidden) - placed }
}

// Gives each guessed bean a hidden bean of its kind, while any is left, and counts those pairs.
fn pair_off(guess: [Kind], hidden: [Kind]) -> Int {
  claim result == most_pairs(guess, hidden) and result <= guess.size

  var pairs = 0
  for cup, kind in guess {
    invariant pairs == most_pairs(guess[..cup], hidden) and pairs <= cup

    if guess[..cup].count(bean => bean == kind) < hidden.count(bean => bean == kind) { pairs += 1 }
  }

  pairs
}
