import cli
import io
import ./card_names { CardName, Number, OutOfNumbers }
import ./card_picture
import ./class_folder
import ./class_list { list_line }
import ./class_set { Counts, TooFewRows }
import ./key_picture
import ./levels { Level }
import ./maker { Card }
import ./packs { SheetCount }
import ./used_file { WouldBeReplaced, WrongLine }

// A number that's picked at random is short enough to copy from a printed card.
const max_random_number = 99_999

// Makes logic cards, on which scored guesses reveal a hidden row of beans.
type Command =
  | card(CardOptions)                    // draw a pupil's card, as SVG
  | key(KeyOptions)                      // draw a card's answer, and what each clue rules out
  | pack(folder: cli.File, PackOptions)  // save A4 sheets of four cards, and each card's key
  // save cards with no repeated answers, and an answer sheet
  | class(folder: cli.File, ClassOptions)

data CardOptions {
  level: Level = :medium,  // how hard the card is
  number: Number?,         // which card to draw, or else one at random
  head_start: Bool,        // cross out one bean for the pupil
  out: cli.File?,          // save it here, and don't print it
}

data KeyOptions {
  level: Level,    // the level that's printed on the card
  number: Number,  // the number that's printed on the card
  out: cli.File?,  // save it here, and don't print it
}

data PackOptions {
  level: Level = :medium,  // how hard the cards are
  number: Number?,         // the first card's number, or else one at random
  sheets: SheetCount = 1,  // how many sheets to make
}

type CardCount = Int where 0 <= it <= 120, "must be from 0 to 120"

data ClassOptions {
  easy: CardCount = 0,    // how many easy cards
  medium: CardCount = 0,  // how many medium cards
  hard: CardCount = 0,    // how many hard cards
  number: Number?,        // the number that each level starts at, or else one at random
  used: List<cli.File>,   // cards whose rows to avoid, one to a line, as in "hard 24"
  head_start: Bool,       // cross out one bean on each card
} where 1 <= easy + medium + hard <= 120, "--easy, --medium and --hard must total 1 to 120"

Command is cli.Cli

CardOptions is cli.Cli {
  level as "-l --level", number as "-n --number", out as "-o --out"
}

KeyOptions is cli.Cli {
  level as "-l --level", number as "-n --number", out as "-o --out"
}

PackOptions is cli.Cli {
  level as "-l --level", number as "-n --number", sheets as "-s --sheets"
}

ClassOptions is cli.Cli { number as "-n --number" }

fn random_number() -> Number { 1 + Random.below(max_random_number) }

fn for_pupil(card: Card, wants_head_start: Bool) -> Card {
  if wants_head_start { card.with_head_start() } else { card }
}

fn deliver(svg: Str, out: cli.File?) { io.save_or_print(out?.path(), add => add(svg)) }

fn run_card(options: CardOptions) {
  card = maker.make(CardName { level: options.level, number: options.number else random_number() })
  deliver(card_picture.draw(for_pupil(card, options.head_start)), options.out)
}

fn run_key(options: KeyOptions) {
  card = maker.make(CardName { level: options.level, number: options.number })
  deliver(key_picture.draw(card), options.out)
}

fn run_pack(folder: Path, options: PackOptions) {
  first = options.number else random_number()
  last = packs.save(folder, options.level, first, options.sheets)
  Console.print("Saved {options.level.name} cards {first} to {last}, and their keys.")
}

fn run_class(folder: Path, options: ClassOptions) {
  used = used_file.read_all(options.used, class_folder.page_paths(folder))
  cards = class_cards(options, used)
  class_folder.save(folder, cards)
  for card in cards { Console.print(list_line(card)) }
}

fn class_cards(options: ClassOptions, used: [CardName]) -> List<Card> {
  counts = Counts { easy: options.easy, medium: options.medium, hard: options.hard }
  chosen = class_set.make(counts, options.number else random_number(), used)
  chosen.map(card => for_pupil(card, options.head_start))
}

fn run(command: Command) {
  match command {
    :card(options) => run_card(options)
    :key(options) => run_key(options)
    :pack(folder, options) => run_pack(folder.path(), options)
    :class(folder, options) => run_class(folder.path(), options)
  }
}

fn main() -> u8 {
  command = cli.read<Command>("beans") catch e { return cli.report(e) }
  run(command) catch e {
    return match e {
      io.Error(problem) => io.report(1, "beans: {problem}")
      OutOfNumbers(_) => io.report(2, "beans: the last card's number would be too large")
      WouldBeReplaced(_) => io.report(2, "beans: saving the set would replace the used file")
      WrongLine(wrong) => io.report(1, "beans: {wrong}")
      TooFewRows(few) => io.report(
        1,
        "beans: too few rows are left: {few.level.name} can still give {few.rows_left}",
      )
    }
  }

  0
}
