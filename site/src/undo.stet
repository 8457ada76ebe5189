// The messages that offer Undo after a change is saved. Each waits in a task, since the page takes
// an action that's waiting before a save for unsaved work, and warns anyone who leaves.
import viewport
import widgets/toasts
import ./changes { Change }

data Offer { key id: Int, news: Text, undo: Change }

var offers: List<Offer> = []
var offers_made = 0

// Saves a change, and then says `news` with a button that saves its opposite.
pub fn save_with_undo(change: Change, news: Text) {
  await changes.save(change)
  @offers_made += 1
  @offers.push(Offer { id: @offers_made, news, undo: change.opposite() })
}

// In pixels. dealbreaker_panel.css folds the panel at this width too, which is 40rem at the usual
// font size, and src/undo.tests fails if the two part ways.
const phone_width = 640
const most_on_a_phone = 2

// A toast goes when its offer does.
task keep_newest_on_a_phone {
  restart on @offers.size, viewport.width

  while viewport.width <= phone_width and @offers.size > most_on_a_phone { _ = @offers.remove(0) }
}

// Draw this once, where it outlasts each screen.
pub view UndoOffers() {
  for offered in @offers { <UndoOffer offered={offered}/> }
}

view UndoOffer(offered: Offer) {
  task wait_for_press {
    if await toasts.show_with_button(offered.news, "Undo") { carry_out(offered.undo) }
    @offers.retain(it => it.id != offered.id)
  }
}

action carry_out(undo: Change) {
  overlap if running

  await changes.save(undo)
}
