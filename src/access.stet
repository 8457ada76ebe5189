// Who may see what. Queries and mutations get their rows from these functions, and don't test the
// user themselves.
import server/backend { User }
import server/private_rows
import ../share/fields { Phone }
import ./rows { Seeker }
import ./state { State }

// ## A member's own rows

pub fn own_seeker(db: State, user: User) -> Seeker? { db.seekers.get(user.id) }

// ## Addresses and phone numbers

pub fn seeker_phone(db: State, user: User, seeker_id: Str) -> Phone? {
  claim if result is not none { seeker_id == user.id }

  if seeker_id != user.id { return none }
  stored = try db.seeker_phones.get(seeker_id)
  stored.read(private_rows.read_as(seeker_id))
}
