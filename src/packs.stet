// Saves a run of cards as sheets to cut apart, with a key for each card.
import io
import ./card_names { CardName, Number, OutOfNumbers, number_after }
import ./card_picture { cards_per_sheet }
import ./key_picture
import ./levels { Level }
import ./maker

pub type SheetCount = Int where it >= 1, "must be 1 or more"

// Returns the last card's number. If that would be too large, nothing is saved.
pub fn save(folder: Path, level: Level, first: Number, sheets: SheetCount) -> Number {
  count = sheets.checked_mul(cards_per_sheet) else fail OutOfNumbers {}
  last = number_after(first, count - 1)

  io.make_folders(folder)
  for sheet in 0..sheets { save_sheet(folder, level, first + sheet * cards_per_sheet) }
  last
}

// The keys are saved first, so that a run that's cut short leaves no card without one.
fn save_sheet(folder: Path, level: Level, first: Number) {
  cards = List.filled_by(cards_per_sheet, at => maker.make(CardName { level, number: first + at }))
  for card in cards {
    io.save("{folder}/{level.name}-key-{card.number}.svg", key_picture.draw(card))
  }

  last = first + (cards_per_sheet - 1)
  io.save("{folder}/{level.name}-cards-{first}-{last}.svg", card_picture.draw_sheet(cards))
}
