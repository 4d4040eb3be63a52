// Saves a class set's two pages in its folder.
import file_details
import io
import ./answer_sheet
import ./card_picture
import ./maker { Card }

fn answers_path(folder: Path) -> Path { "{folder}/answers.html" }
fn cards_path(folder: Path) -> Path { "{folder}/cards.html" }

pub fn page_paths(folder: Path) -> List<Path> { [answers_path(folder), cards_path(folder)] }

// The old cards go before the answers change, and the new ones appear last, so however this ends,
// no cards are beside another set's answers. Their save begins first, so that cards.html keeps its
// permissions, and one that may not be replaced isn't removed.
pub fn save(folder: Path, cards: [Card]) {
  io.make_folders(folder)
  var has_new_answers = false
  io.save_with(cards_path(folder), add => {
    add(card_picture.draw_sheets(cards))
    remove_cards(folder)
    io.save(answers_path(folder), answer_sheet.draw(cards))
    has_new_answers = true
  }) catch e {
    // A save can fail once its file is in place, and these cards won't be listed.
    if has_new_answers { remove_cards(folder) }
    fail e
  }
}

// If cards.html is a link, this removes the file that it leads to, which is the one that's saved.
fn remove_cards(folder: Path) {
  if io.stat(cards_path(folder)) is none { return }
  io.remove(file_details.resolve_inside(folder, "cards.html", :follow))
}
