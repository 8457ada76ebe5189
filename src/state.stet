// What the server saves, and the rules that it follows. Rows are held in memory, and each change is
// synced to a log on disk before the reply is sent.
import server/backend_uploads { SavedFile }
import server/members
import server/private_rows { Private }
import server/saved_state
import server/store
import ../share/fields { Phone }
import ./matching { is_match }
import ./roles { Role }
import ./rows {
  Contact, HiddenIndexes, Pairing, Request, RequestIndexes, Room, RoomIndexes, Seeker, Status,
}
import ./rules

// A form shows the message that follows each `where`.
pub type UserName = Text
  where not it.is_blank() and it.char_count() <= 100, "Enter a name of up to 100 characters."

pub type State {
  // By user id. Show these to others, and not email addresses.
  pub names: store.Table<Text, UserName> = store.Table(),
  pub seekers: store.Table<Text, Seeker> = store.Table(),  // by user id
  pub rooms: store.Table<Text, Room, store.InMemory, RoomIndexes> = store.Table(),  // by id
  pub photos: store.Table<(Text, Text), SavedFile> = store.Table(),  // by room id and id
  pub requests: store.Table<Pairing, Request, store.InMemory, RequestIndexes> = store.Table(),
  pub invitations: store.Table<Pairing, Moment> = store.Table(),  // when the host sent each

  // When a host's invitation was last mailed to a seeker, by their ids. This outlasts the room.
  pub invitation_mails: store.Table<(Text, Text), Moment> = store.Table(),

  // When a seeker hid a room from their own board.
  pub hidden_rooms: store.Table<Pairing, Moment, store.InMemory, HiddenIndexes> = store.Table(),

  // When each disabled account was disabled, by user id. A query can't see the accounts themselves.
  pub disabled: store.Table<Text, Moment> = store.Table(),

  // Only access.stet can look inside a Private row.
  pub seeker_phones: store.Table<Text, Private<Phone>> = store.Table(),  // by user id
  pub contacts: store.Table<Text, Private<Contact>> = store.Table(),     // by room id
}

pub State is store.Tables

pub const database = saved_state.Database<State>.new()

// Users sign in with an email address that they've shown is theirs. Their session is in a cookie.
pub const store_options: saved_state.Options = saved_state.Options {
  members: members.Options {
    token_transport: :cookie,
    names: :confirmed_emails,
    // So that an admin who leaves can be removed by another.
    top_role: Role.admin.rank(),
  },
}

pub State is saved_state.Stored {
  keeps_members = true
  keeps_jobs = true
  keeps_files = true
  staff_role = Role.staff.rank()  // The lowest rank for an export that takes `Staff`.

  // This runs after every change, whichever mutation, job or sign-up made it. If a rule is broken,
  // nothing is saved. Each `proved require` has `stet prove` show that no change can break one.
  fn rules(before: State, after: State, edit tx: saved_state.Tx) {
    State { names, disabled, .. } = after
    is_staff = tx.role >= Role.staff.rank()

    only_own_name = names.all_changes(before.names, (member_id, _, _) => member_id == tx.user_id)
    tx.guard_rule("only staff can set someone else's name", only_own_name or is_staff)

    only_by_staff = disabled.all_changes(before.disabled, (_, _, _) => is_staff)
    tx.guard_rule("only staff can take someone off the board", only_by_staff)

    own_profile = rules.only_own_profile(before, after, tx.user_id)
    kept_own_profile = tx.keeps_rule("only a seeker can change their profile", own_profile)
    proved require kept_own_profile

    own_rooms = rules.only_own_rooms(before, after, tx.user_id)
    kept_own_rooms = tx.keeps_rule("only its host can change a room or invite to it", own_rooms)
    proved require kept_own_rooms

    dates = rules.needed_no_sooner_than_start(before, after)
    kept_dates = tx.keeps_rule("a need-by date isn't before its writer's own date", dates)
    proved require kept_dates

    sides = rules.by_the_right_side(before, after, tx.user_id)
    kept_sides = tx.keeps_rule("the seeker asks or withdraws, and the host answers", sides)
    proved require kept_sides

    order = rules.statuses_in_order(before, after)
    kept_order = tx.keeps_rule("only a waiting request is accepted, and a decline is final", order)
    proved require kept_order

    removal = rules.removed_only_with_room(before, after)
    kept_removal = tx.keeps_rule("a request stays for as long as its room does", removal)
    proved require kept_removal

    wording = rules.written_only_by_asking(before, after)
    kept_wording = tx.keeps_rule("only asking sets a request's message and time", wording)
    proved require kept_wording

    offer = rules.only_about_offered_rooms(before, after)
    kept_offer = tx.keeps_rule("a new request is for someone else's room on the board", offer)
    proved require kept_offer

    fit = rules.only_while_fitting(before, after)
    kept_fit = tx.keeps_rule("a request that's ruled out isn't made or accepted", fit)
    proved require kept_fit

    inviting = rules.invited_once_if_fitting(before, after)
    kept_inviting = tx.keeps_rule("only a seeker who fits is invited, and only once", inviting)
    proved require kept_inviting

    mailing = rules.mailed_a_day_apart(before, after, tx.user_id)
    kept_mailing = tx.keeps_rule("a host's invitations are mailed a day apart", mailing)
    proved require kept_mailing

    hiding = rules.hidden_only_by_its_seeker(before, after, tx.user_id)
    kept_hiding = tx.keeps_rule("only a seeker can hide or unhide a room for themselves", hiding)
    proved require kept_hiding
  }

  // These are proved too, and a release tests them on the rows that it starts with.
  fn invariants(before: State, after: State, edit checks: saved_state.Checks) {
    adding = rules.only_added_to_rooms(before, after)
    kept_adding = checks.keeps_rule("a row that belongs to a room has one", adding)
    proved require kept_adding

    deleting = rules.deleted_with_room(before, after)
    kept_deleting = checks.keeps_rule("a deleted room leaves nothing behind", deleting)
    proved require kept_deleting

    contact = rules.saved_with_contact(before, after)
    kept_contact = checks.keeps_rule("contact details go with their room or profile", contact)
    proved require kept_contact
  }
}

pub fn State.is_host(self, user_id: Str, room_id: Str) -> Bool {
  claim result == (@rooms.row(room_id)?.host_id == user_id)

  @rooms.get(room_id) is some(room) and room.host_id == user_id
}

// Whether a room and a seeker pass in both directions, going by both as they are now.
pub fn State.fits(self, room_id: Str, seeker_id: Str) -> Bool {
  // The rules and the mutations both call this, so only this claim would notice a mistake in it.
  claim result
    == (@rooms.row(room_id) is some(home)
      and @seekers.row(seeker_id) is some(person)
      and (every given in home.lifestyle.answers { not person.lifestyle.dealbreakers.has(given) })
      and (every given in person.lifestyle.answers { not home.lifestyle.dealbreakers.has(given) })
      and (home.details.rent <= person.introduction.budget
        or not (home.limits.is_money_marked or person.limits.is_money_marked))
      and not (person.limits.need_by is some(needed) and home.details.available_from > needed)
      and not (home.limits.need_by is some(wanted) and person.introduction.move_in > wanted))

  room = @rooms.get(room_id) else return false
  seeker = @seekers.get(seeker_id) else return false
  is_match(room.side(), seeker.side())
}
