// Chooses cards for a class, so that no pupil can copy an answer.
import ./beans { Row }
import ./card_names { CardName, Number, number_after }
import ./levels { Level }
import ./maker { Card, hidden_row }

pub data Counts { easy: Size, medium: Size, hard: Size }

pub data TooFewRows { level: Level, rows_left: Int }

fn Counts.at(self, level: Level) -> Size {
  match level {
    :easy => @easy
    :medium => @medium
    :hard => @hard
  }
}

pub fn make(counts: Counts, first: Number, used: [CardName]) -> List<Card> {
  // No pupil can copy from another, or from a card that was handed out before.
  claim if succeeds { result.all_distinct(card => card.puzzle.hidden) }
  claim if succeeds {
    every card in result { not hides(used, card.puzzle.hidden) }
  }

  // So `card` and `key` can make any of them again.
  claim if succeeds {
    every card in result { card == maker.make(card.name()) }
  }

  claim if succeeds { result.size == counts.easy + counts.medium + counts.hard }
  claim if succeeds {
    spec names = choose(counts, first, used)
    every at, card in result {
      card.puzzle.level == names[at].level and card.number == names[at].number
    }
  }

  chosen = choose(counts, first, used)
  cards = chosen.map(maker.make)

  // This carries what `choose` claims of the names over to the cards.
  prove every at, card in cards { card.puzzle.hidden == hidden_row(chosen[at]) }
  cards
}

fn choose(counts: Counts, first: Number, used: [CardName]) -> List<CardName> {
  claim if succeeds { result.size == counts.easy + counts.medium + counts.hard }
  claim if succeeds {
    every at, name in result { name.level == counts.level_at(at) }
  }

  claim if succeeds { skips_just_repeats(result, first, used) }

  var taken = Set.of(used.map(hidden_row)), chosen = List<CardName>()
  for done, level in Level.all {
    // What each level leaves for the next.
    invariant chosen.size == Level.all[..done].sum(each => counts.at(each))
    invariant every at, name in chosen { name.level == counts.level_at(at) }
    invariant every row: Row { taken.has(row) == (hides(used, row) or hides(chosen, row)) }
    invariant skips_just_repeats(chosen, first, used)

    // Without this, the search for a free row could go on to the largest number.
    rows_left = maker.rows_to_hide(level).count(row => not taken.has(row))
    if rows_left < counts.at(level) { fail TooFewRows { level, rows_left } }

    var name = CardName { level, number: first }
    spec start = chosen.size
    for added in 0..counts.at(level) {
      invariant chosen.size == start + added
      invariant every at, each in chosen { each.level == counts.level_at(at) }
      invariant every row: Row { taken.has(row) == (hides(used, row) or hides(chosen, row)) }
      invariant skips_just_repeats(chosen, first, used)
      invariant name.level == level and name.number >= first
      invariant every number in first..name.number {
        taken.has(hidden_row(CardName { level, number }))
      }

      name = next_free(name, taken)
      proof one_more_card(chosen, name, first, used)
      taken.add(hidden_row(name))
      chosen.push(name)
    }
  }

  chosen
}

spec fn Counts.level_at(self, at: Int) -> Level {
  if at < @easy { :easy } else if at < @easy + @medium { :medium } else { :hard }
}

spec fn hides(names: [CardName], row: Row) -> Bool {
  any name in names { hidden_row(name) == row }
}

spec fn skips_just_repeats(chosen: [CardName], first: Number, used: [CardName]) -> Bool {
  every at, name in chosen { is_first_free(name, first, used, chosen[..at]) }
}

// Counting up from `first`, this is the first card of its level whose row isn't used or chosen.
spec fn is_first_free(name: CardName, first: Number, used: [CardName], chosen: [CardName]) -> Bool {
  name.number >= first
    and not hides(used, hidden_row(name))
    and not hides(chosen, hidden_row(name))
    and every passed in first..name.number {
      row = hidden_row(CardName { ..name, number: passed })
      hides(used, row) or hides(chosen, row)
    }
}

proof fn one_more_card(chosen: [CardName], name: CardName, first: Number, used: [CardName]) {
  require skips_just_repeats(chosen, first, used), is_first_free(name, first, used, chosen)
  claim skips_just_repeats(chosen + [name], first, used)
  claim every row: Row {
    hides(chosen + [name], row) == (hides(chosen, row) or hidden_row(name) == row)
  }
}

// Counting up from `start`, the first card of its level whose row isn't taken.
fn next_free(start: CardName, taken: Set<Row>) -> CardName {
  claim if succeeds { result.level == start.level }
  claim if succeeds {
    result.number >= start.number and not taken.has(hidden_row(result))
  }

  claim if succeeds {
    every number in start.number..result.number {
      taken.has(hidden_row(CardName { ..start, number }))
    }
  }

  var name = start
  while taken.has(hidden_row(name)) { name.number = number_after(name.number, 1) }
  name
}
