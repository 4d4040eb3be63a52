import cli
import file_details
import io
import ./answer_sheet
import ./card_names { CardName, Number, OutOfNumbers, number_after }
import ./card_picture { cards_per_sheet }
import ./class_set { Counts, TooFewRows }
import ./key_picture
import ./levels { Level }
import ./maker { Card }
import ./used_file { WouldBeReplaced, WrongLine }

// A number that's picked at random is short enough to copy from a printed card.
const max_random_number = 99_999

// Makes logic cards, on which scored guesses reveal a hidden row of beans.
type Command =
  | card(CardOptions)                    // draw a pupil's card, as SVG
  | key(KeyOptions)                      // draw a card's answer, and what each clue rules out
  | pack(folder: cli.File, PackOptions)  // save A4 sheets of four cards, and each card's key
  // save cards with no repeated answers, and an answer sheet
  | class(folder: cli.File, ClassOptions)

data CardOptions {
  level: Level = :medium,  // how hard the card is
  number: Number?,         // which card to draw, or else one at random
  head_start: Bool,        // cross out one bean for the pupil
  out: cli.File?,          // save it here, and don't print it
}

data KeyOptions {
  level: Level,    // the level that's printed on the card
  number: Number,  // the number that's printed on the card
  out: cli.File?,  // save it here, and don't print it
}

type SheetCount = Int where it >= 1, "must be 1 or more"

data PackOptions {
  level: Level = :medium,  // how hard the cards are
  number: Number?,         // the first card's number, or else one at random
  sheets: SheetCount = 1,  // how many sheets to make
}

type CardCount = Int where 0 <= it <= 120, "must be from 0 to 120"

data ClassOptions {
  easy: CardCount = 0,    // how many easy cards
  medium: CardCount = 0,  // how many medium cards
  hard: CardCount = 0,    // how many hard cards
  number: Number?,        // the number that each level starts at, or else one at random
  used: List<cli.File>,   // cards whose rows to avoid, one to a line, as in "hard 24"
  head_start: Bool,       // cross out one bean on each card
} where 1 <= easy + medium + hard <= 120, "--easy, --medium and --hard must total 1 to 120"

Command is cli.Cli

CardOptions is cli.Cli {
  level as "-l --level", number as "-n --number", out as "-o --out"
}

KeyOptions is cli.Cli {
  level as "-l --level", number as "-n --number", out as "-o --out"
}

PackOptions is cli.Cli {
  level as "-l --level", number as "-n --number", sheets as "-s --sheets"
}

ClassOptions is cli.Cli { number as "-n --number" }

fn random_number() -> Number { 1 + Random.below(max_random_number) }

fn for_pupil(card: Card, wants_head_start: Bool) -> Card {
  if wants_head_start { card.with_head_start() } else { card }
}

fn deliver(svg: Str, out: cli.File?) { io.save_or_print(out?.path(), add => add(svg)) }

fn save_pack(folder: Path, options: PackOptions) {
  first = options.number else random_number()
  count = options.sheets.checked_mul(cards_per_sheet) else fail OutOfNumbers {}
  last = number_after(first, count - 1)

  io.make_folders(folder)
  for sheet in 0..options.sheets {
    save_sheet(folder, options.level, first + sheet * cards_per_sheet)
  }

  Console.print("Saved {options.level.name} cards {first} to {last}, and their keys.")
}

// The keys are saved first, so that a run that's cut short leaves no card without one.
fn save_sheet(folder: Path, level: Level, first: Number) {
  cards = List.filled_by(cards_per_sheet, at => maker.make(CardName { level, number: first + at }))
  for card in cards {
    io.save("{folder}/{level.name}-key-{card.number}.svg", key_picture.draw(card))
  }

  last = first + (cards_per_sheet - 1)
  io.save("{folder}/{level.name}-cards-{first}-{last}.svg", card_picture.draw_sheet(cards))
}

fn answers_path(folder: Path) -> Path { "{folder}/answers.html" }
fn cards_path(folder: Path) -> Path { "{folder}/cards.html" }

fn save_class(folder: Path, options: ClassOptions) {
  used = used_file.read_all(options.used, [answers_path(folder), cards_path(folder)])
  counts = Counts { easy: options.easy, medium: options.medium, hard: options.hard }
  chosen = class_set.make(counts, options.number else random_number(), used)
  cards = chosen.map(card => for_pupil(card, options.head_start))

  io.make_folders(folder)
  save_pages(folder, cards)
  for card in cards { Console.print(list_line(card)) }
}

// The old cards go before the answers change, and the new ones appear last, so however this ends,
// no cards are beside another set's answers. Their save begins first, so that cards.html keeps its
// permissions, and one that may not be replaced isn't removed.
fn save_pages(folder: Path, cards: [Card]) {
  var has_new_answers = false
  io.save_with(cards_path(folder), add => {
    add(card_picture.draw_sheets(cards))
    remove_cards(folder)
    io.save(answers_path(folder), answer_sheet.draw(cards))
    has_new_answers = true
  }) catch e {
    // A save can fail once its file is in place, and these cards won't be listed.
    if has_new_answers { remove_cards(folder) }
    fail e
  }
}

// If cards.html is a link, this removes the file that it leads to, which is the one that's saved.
fn remove_cards(folder: Path) {
  if io.stat(cards_path(folder)) is none { return }
  io.remove(file_details.resolve_inside(folder, "cards.html", :follow))
}

fn list_line(card: Card) -> Text {
  row = card.puzzle.hidden.map(kind => kind.name).join(" ")
  line = "{card.puzzle.level.name} {card.number}: {row}"
  start = card.head_start else return line
  "{line} (cup {start.cup + 1} isn't {start.kind.name})"
}

fn run(command: Command) {
  match command {
    :card(options) => {
      number = options.number else random_number()
      card = maker.make(CardName { level: options.level, number })
      deliver(card_picture.draw(for_pupil(card, options.head_start)), options.out)
    }
    :key(options) => {
      card = maker.make(CardName { level: options.level, number: options.number })
      deliver(key_picture.draw(card), options.out)
    }
    :pack(folder, options) => save_pack(folder.path(), options)
    :class(folder, options) => save_class(folder.path(), options)
  }
}

fn main() -> u8 {
  command = cli.read<Command>("beans") catch e { return cli.report(e) }
  run(command) catch e {
    return match e {
      io.Error(problem) => io.report(1, "beans: {problem}")
      OutOfNumbers(_) => io.report(2, "beans: the last card's number would be too large")
      WouldBeReplaced(_) => io.report(2, "beans: saving the set would replace the used file")
      WrongLine(wrong) => io.report(1, "beans: {wrong}")
      TooFewRows(few) => io.report(
        1,
        "beans: too few rows are left: {few.level.name} can still give {few.rows_left}",
      )
    }
  }

  0
}
