import cli
import io
import ./card_picture
import ./key_picture
import ./levels { Level }
import ./maker { Number }

// A number that's picked at random is short enough to copy from a printed card.
const max_random_number = 99_999

// Makes logic cards, on which scored guesses reveal a hidden row of beans.
type Command =
  | card(CardOptions)  // draw a pupil's card, as SVG
  | key(KeyOptions)    // draw a card's answer, and what each clue rules out

data CardOptions {
  level: Level = :medium,  // how hard the card is
  number: Number?,         // which card to draw, or else one at random
  out: cli.File?,          // save it here, and don't print it
}

data KeyOptions {
  level: Level,    // the level that's printed on the card
  number: Number,  // the number that's printed on the card
  out: cli.File?,  // save it here, and don't print it
}

Command is cli.Cli

CardOptions is cli.Cli {
  level as "-l --level", number as "-n --number", out as "-o --out"
}

KeyOptions is cli.Cli {
  level as "-l --level", number as "-n --number", out as "-o --out"
}

fn random_number() -> Number { 1 + Random.below(max_random_number) }

fn deliver(svg: Str, out: cli.File?) { io.save_or_print(out?.path(), add => add(svg)) }

fn run(command: Command) {
  match command {
    :card(options) => {
      card = maker.make(options.level, options.number else random_number())
      deliver(card_picture.draw(card), options.out)
    }
    :key(options) => {
      card = maker.make(options.level, options.number)
      deliver(key_picture.draw(card), options.out)
    }
  }
}

fn main() -> u8 {
  command = cli.read<Command>("beans") catch e { return cli.report(e) }
  run(command) catch e { return io.report(1, "beans: {e}") }
  0
}
