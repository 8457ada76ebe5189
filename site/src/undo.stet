// The messages that offer Undo after a change is saved. Each waits in a task, since the page takes
// an action that's waiting before a save for unsaved work, and warns anyone who leaves.
import viewport
import widgets/toasts
import ../../src/hiding
import ./dealbreaker_panel { Change, Whose }

pub type Undo = unhide(room_id: Text) | save(Whose, Change)

data Offer { key id: Int, news: Text, undo: Undo }

var offers: List<Offer> = []
var offers_made = 0

pub fn offer(news: Text, undo: Undo) {
  @offers_made += 1
  @offers.push(Offer { id: @offers_made, news, undo })
}

const phone_width = 640
const most_on_a_phone = 2

// A toast goes when its offer does.
task keep_newest_on_a_phone {
  restart on @offers.size, viewport.width

  while viewport.width <= phone_width and @offers.size > most_on_a_phone { _ = @offers.remove(0) }
}

// Draw this once, where it outlasts each screen.
pub view UndoOffers() {
  for offered in @offers { <UndoOffer offered={offered}/> }
}

view UndoOffer(offered: Offer) {
  task wait_for_press {
    if await toasts.show_with_button(offered.news, "Undo") { carry_out(offered.undo) }
    @offers.retain(it => it.id != offered.id)
  }
}

action carry_out(undo: Undo) {
  overlap if running

  match undo {
    :unhide(room_id) => await Server.hiding.unhide(room_id)
    :save(whose, change) => await dealbreaker_panel.save(whose, change)
  }
}
