// A seeker's description of themselves.
import calls { Edit }
import server/backend { User }
import server/private_rows { Private }
import ../share/fields { Phone }
import ../share/questions { Answer, Lifestyle }
import ./access
import ./limits { Adjustment, adjusted, check_need_by }
import ./matching
import ./rows { Introduction, Limits, Seeker }
import ./slips
import ./state { State }

pub data Profile {
  introduction: Introduction,
  lifestyle: Lifestyle,
  phone: Phone,
  is_listed: Bool = true,
  limits: Limits = Limits {},
}

export query mine(user: User, db: State) -> Profile? {
  Seeker { introduction, lifestyle, is_listed, limits } = try access.own_seeker(db, user)
  phone = access.own_phone(db, user) else panic("a profile is saved with its number")
  Profile { introduction, lifestyle, phone, is_listed, limits }
}

// Whether a change saved this profile and nothing else, with the number only in its private row.
spec fn saved_just(before: State, after: State, user_id: Str, profile: Profile) -> Bool {
  Profile { introduction, lifestyle, phone, is_listed, limits } = profile
  State { seekers, seeker_phones, .. } = after
  identical(after, State { ..before, seekers, seeker_phones })
    and seekers.differs_only_at(before.seekers, user_id)
    and seeker_phones.differs_only_at(before.seeker_phones, user_id)
    and seekers.row(user_id) == Seeker { introduction, lifestyle, is_listed, limits }
    and seeker_phones.row(user_id) == Private(user_id, phone)
}

// A member's first save is an edit of none, so a blank form that was left open on another device
// can't overwrite it.
export mutation save(user: User, edit db: State, change: Edit<Profile?>) -> Profile? {
  claim if succeeds {
    result is some(saved) and saved_just(old db, db, user.id, saved)
  }

  claim if succeeds { result == change.over(mine(user, old db)) }

  profile = change.over(mine(user, db)) else fail calls.invalid("Fill in your profile first.")
  Profile { introduction, lifestyle, phone, is_listed, limits } = profile
  check_need_by(limits, introduction.move_in)
  slips.check_no_phone(introduction.about, phone)
  slips.check_no_details(introduction.about, access.own_details(db, user))
  db.seekers.put(user.id, Seeker { introduction, lifestyle, is_listed, limits })
  db.seeker_phones.put(user.id, Private(user.id, phone))
  profile
}

export mutation set_dealbreaker(user: User, edit db: State, answer: Answer, is_marked: Bool) {
  seeker = access.own_seeker(db, user) else fail calls.invalid("Fill in your profile first.")
  lifestyle = matching.with_dealbreaker(seeker.lifestyle, answer, is_marked)
  db.seekers.put(user.id, Seeker { ..seeker, lifestyle })
}

export mutation adjust(user: User, edit db: State, change: Adjustment) {
  claim identical(db, State { ..old db, seekers: db.seekers })
  claim db.seekers.differs_only_at((old db).seekers, user.id)
  claim if (old db).seekers.row(user.id) is some(was) {
    succeeds == (adjusted(was.side(), change) succeeds)
  }

  claim if succeeds and (old db).seekers.row(user.id) is some(was) {
    wanted = adjusted(was.side(), change)
    introduction = Introduction { ..was.introduction, budget: wanted.amount }
    db.seekers.row(user.id) == Seeker { ..was, introduction, limits: wanted.limits }
  }

  var seeker = access.own_seeker(db, user) else fail calls.invalid("Fill in your profile first.")
  changed = adjusted(seeker.side(), change)
  seeker.introduction.budget = changed.amount
  seeker.limits = changed.limits
  db.seekers.put(user.id, seeker)
}
