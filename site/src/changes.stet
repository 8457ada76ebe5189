// The changes that one press on a board saves, each of which has an opposite.
import ../../share/questions { Answer }
import ../../src/hiding
import ../../src/hosting
import ../../src/limits { Adjustment }
import ../../src/matching { Dealbreaker }
import ../../src/profile

// A change to one dealbreaker.
pub type Tweak = answer(Answer, is_marked: Bool) | limit(Adjustment)

pub fn dropping(dealbreaker: Dealbreaker) -> Tweak {
  match dealbreaker {
    :answer(answer) => :answer(answer, false)
    :money(_) => :limit(:money(false))
    :date(day) => :limit(:need_by(day, none))
  }
}

fn Tweak.opposite(self) -> Tweak {
  match self {
    :answer(answer, is_marked) => :answer(answer, not is_marked)
    :limit(:money(is_marked)) => :limit(:money(not is_marked))
    :limit(:amount(from, to)) => :limit(:amount(to, from))
    :limit(:need_by(from, to)) => :limit(:need_by(to, from))
  }
}

pub type Change =
  | hide(room_id: Text)
  | unhide(room_id: Text)
  | to_profile(Tweak)
  | to_room(id: Text, Tweak)

pub fn Change.opposite(self) -> Change {
  match self {
    :hide(room_id) => :unhide(room_id)
    :unhide(room_id) => :hide(room_id)
    :to_profile(tweak) => :to_profile(tweak.opposite())
    :to_room(id, tweak) => :to_room(id, tweak.opposite())
  }
}

pub fn save(change: Change) {
  match change {
    :hide(room_id) => await Server.hiding.hide(room_id)
    :unhide(room_id) => await Server.hiding.unhide(room_id)
    :to_profile(:answer(answer, is_marked)) =>
      await Server.profile.set_dealbreaker(answer, is_marked)
    :to_profile(:limit(adjustment)) => await Server.profile.adjust(adjustment)
    :to_room(id, :answer(answer, is_marked)) =>
      await Server.hosting.set_dealbreaker(id, answer, is_marked)
    :to_room(id, :limit(adjustment)) => await Server.hosting.adjust(id, adjustment)
  }
}
