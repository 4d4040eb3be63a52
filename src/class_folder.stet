// Saves a class set's two pages in its folder.
import file_details
import io
import ./answer_sheet
import ./card_picture
import ./maker { Card }

fn answers_path(folder: Path) -> Path { "{folder}/answers.html" }
fn cards_path(folder: Path) -> Path { "{folder}/cards.html" }

pub fn page_paths(folder: Path) -> List<Path> { [answers_path(folder), cards_path(folder)] }

// In this order, however the run ends, no cards are beside another set's answers.
pub fn save(folder: Path, cards: [Card]) {
  io.make_folders(folder)
  save_cards_last(folder, card_picture.draw_sheets(cards), () => {
    remove_cards(folder)
    io.save(answers_path(folder), answer_sheet.draw(cards))
  })
}

// The page appears only once `earlier_steps` has succeeded. Its save has to begin before them,
// while the old page is there to pass on its permissions, or to refuse to be replaced.
fn save_cards_last(folder: Path, page: Str, earlier_steps: fn() fails io.Error) {
  var may_have_appeared = false
  io.save_with(cards_path(folder), add => {
    add(page)
    earlier_steps()
    may_have_appeared = true
  }) catch e {
    // A save can fail once its file is in place, and these cards won't be listed.
    if may_have_appeared { remove_cards(folder) }
    fail e
  }
}

// If the page is a link, this removes the file that it leads to, which is the one that's saved.
fn remove_cards(folder: Path) {
  path = cards_path(folder)
  if io.stat(path) is none { return }
  name = path.name() else panic("the cards' path has no file name")
  io.remove(file_details.resolve_inside(folder, "{name}", :follow))
}
