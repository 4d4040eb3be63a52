// The level and number that are printed on a card, which are all that's needed to make it again.
import ./levels { Level }

pub type Number = Int where it >= 1, "must be 1 or more"

pub data CardName { level: Level, number: Number }

pub fn CardName.title(self) -> Text { "{@level.title} card {@number}" }

pub data OutOfNumbers {}

pub fn number_after(number: Number, steps: Int) -> Number {
  require steps >= 0
  claim if succeeds { result == number + steps }

  number.checked_add(steps) else fail OutOfNumbers {}
}
