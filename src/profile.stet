// A seeker's description of themselves.
import calls { Edit }
import server/backend { User }
import server/private_rows { Private }
import ../share/fields { Phone }
import ../share/questions { Answer, Lifestyle }
import ./access
import ./matching
import ./rows { Introduction, Seeker }
import ./slips
import ./state { State }

pub data Profile {
  introduction: Introduction,
  lifestyle: Lifestyle,
  phone: Phone,
  is_listed: Bool = true,
}

export query mine(user: User, db: State) -> Profile? {
  Seeker { introduction, lifestyle, is_listed } = try access.own_seeker(db, user)
  phone = try access.own_phone(db, user)
  Profile { introduction, lifestyle, phone, is_listed }
}

// A member's first save is an edit of none, so a blank form that was left open on another device
// can't overwrite it.
export mutation save(user: User, edit db: State, change: Edit<Profile?>) -> Profile? {
  profile = change.over(mine(user, db)) else fail calls.invalid("Fill in your profile first.")
  Profile { introduction, lifestyle, phone, is_listed } = profile
  slips.check_no_phone(introduction.about, phone)
  db.seekers.put(user.id, Seeker { introduction, lifestyle, is_listed })
  db.seeker_phones.put(user.id, Private(user.id, phone))
  profile
}

export mutation set_dealbreaker(user: User, edit db: State, answer: Answer, is_marked: Bool) {
  seeker = access.own_seeker(db, user) else fail calls.invalid("Fill in your profile first.")
  lifestyle = matching.with_dealbreaker(seeker.lifestyle, answer, is_marked)
  db.seekers.put(user.id, Seeker { ..seeker, lifestyle })
}
