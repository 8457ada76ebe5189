# Notes

## Open questions
None.

## Rules that always hold
A **seeker** is a member who has described themselves, and a **host** is one who has described a
room. One person can be both. Comments cite these rules by number.

1. I'm only offered a room or a seeker if none of their answers is a dealbreaker of mine, none of
   my answers is a dealbreaker of theirs, and the pairing breaks neither side's limits.
2. The count beside my dealbreaker, limits included, has only the pairings that it alone blocks. If
   I drop it, exactly that many more appear.
3. Nobody sees my room's address or my phone number unless a request between us stands accepted.
4. A request can't be made or accepted while either side's answers or limits rule it out.
5. Only I can ask in my name or withdraw my request, and only the room's host can accept or decline
   it. A request that's withdrawn or declined can't be accepted.
6. Only I can change my profile, my rooms and my contact details.
7. Everyone answers all four questions.
8. Nobody whom I accepted earlier sees my room's new address, even for a moment, unless I chose to
   show it to them by name.
9. Nothing that a seeker does can keep me from declining them, and after that they can't ask about
   that room again.
10. If I take a step and nothing else has changed, exactly the number shown more appear, and none
    disappears. No smaller change would bring any.
11. Nobody is sent my dealbreakers, my need-by date or whether I marked money. README.md's limits
    say how they can be worked out.
12. A room that I hide stays off my board until I unhide it. Only I can hide or unhide it for me,
    and nobody else can tell that I did.
13. No new photo has more than 25 million pixels.
14. I can always end an acceptance that I'm part of, even while the other side is disabled.
15. I'm never mailed that a request was accepted after I've been mailed that it was declined.
16. A visitor sees no rooms and no people. Staff and admins see no more of anyone's address, phone
    number or requests than a member does.

## Other rules

### Profiles and rooms
- Pets can have several answers, and each other question has one. "No pets" and "no smoking" are
  worded to describe the home or the person, and never as a ban.
- A host can have up to ten rooms, each with its own answers and dealbreakers.
- A profile can be unlisted, but not deleted. An unlisted seeker still sees rooms, and a host sees
  them only on their request.
- Rooms and profiles don't expire, and dates are compared as saved. A start that has come is shown as
  "now". A need-by date that has passed on its owner's device says so to them, and can still be saved.
- A listing, a profile or a message is refused if it plainly has its writer's own number or street
  address, from their profile or any of their rooms. Saved text isn't checked again when those change.
- A listing or a profile that isn't saved yet stays on the device, until it's saved or discarded or
  its writer signs out.
- A room can have six JPEG or PNG photos of up to 8 MB, and the first is its cover. Each loses its
  file name and its saved location. One with too many pixels is refused with the limit, and one whose
  dimensions can't be read is refused as not a picture.
- Photos that are chosen together keep their order, and the first get the places. One that's refused,
  canceled or fails doesn't hold up the rest, and goes last if it's tried again.

### The board
- Both limits start unset. Money blocks a rent that's over the budget, and a need-by date blocks an
  other side that starts later. A need-by date can't be before its writer's own "Moving from" or
  "Available from", whichever is edited, and even by an Undo.
- A dealbreaker is one answer or one limit. So a home with cats and dogs is counted beside neither,
  and nor is a pairing that both sides' money limits block. Those that tie for the highest count are
  all marked as costing the most, unless it's zero. Steps don't affect that.
- Drop unmarks an answer or money, or clears the date. A step saves just its figure, keeps the limit
  and mails nobody. A step, the Drop of a date and the Undo of either are refused unless the figure
  is the one that they start from. One that was changed and changed back counts as the same.
- The counts, and the number that's hidden, cover the whole board whatever is in the search box.
- "Not for me" hides a room from a seeker's list, its search and its heading, on every device. Hosts
  can't hide seekers. Hiding or unhiding twice does nothing, and hiding any other room that isn't on
  the board is refused, in the same words whatever the reason. The board says how many hidden rooms
  would otherwise be on it, if any, and "Show them again" unhides every hidden room.
- A hidden room is in the panel's totals, but in no count or step. If just one of the seeker's
  dealbreakers blocks it, and none of the host's, it's under "Hidden, and blocked by one of yours",
  which is shown only then. An invitation to it is saved, but doesn't unhide it, is never mailed, and
  doesn't use up the host's one mail a day.
- A hide, a Drop and a step each offer Undo, clear of the navigation. Leaving the page warns only
  until the server has confirmed the change.
- On a phone, which is a screen up to 640 pixels wide, the panel starts with just its top row, and a
  button shows any others. Only the newest two Undos are shown, and an older one doesn't come back.

### Requests
- A seeker can open a room if they fit while it's on the board, fit and are waiting to hear, or are
  accepted.
- A host can invite a seeker who fits to ask, once for each room, while both are on the board. That
  isn't an acceptance.
- A seeker has one request for a room, which goes only when the room is deleted. They can ask again
  after withdrawing. A host can decline it once, even if it's withdrawn.
- Any change since a request's card was drawn stops an acceptance. A card can't end an acceptance
  that it doesn't show.
- A request that's ruled out stays in both lists, and can be accepted once the clash goes. Each side
  is told which of their own dealbreakers are in the way. If only the other side's are, it reads the
  same whichever they are.
- A host can accept several seekers, even after taking the room off the board. An acceptance outlasts
  changes to either side's answers, figures or limits, and no edit can hold up ending it.
- A revealed number is a link to call, unless an extension or a second number is seen in it.
- If a save changes the text of a room's address while anyone stands accepted, the host is first
  shown their names, and can show them the new address, decline them all, or go back. The edit and
  the declines are saved together or not at all. If someone who wasn't named stands accepted by then,
  the host is asked again. The choice covers a named seeker who has been accepted anew, and leaves
  alone any request that isn't accepted.
- A disabled member's rooms, profile and requests are withheld until they're enabled, and no news is
  mailed to them. Only an accepted request stays in the other side's list, with their name, its
  message and "This member isn't available just now". Ending it mails nobody, and takes it off the
  list until they're enabled. A disabled seeker isn't named for a new address, and their acceptance
  ends when one is saved.

### Mail
- A request, an answer or an invitation mails the other side a link, and nothing else. Asking again
  within a day doesn't, and nor does declining a withdrawn request. A host's invitations mail each
  seeker at most once a day.
- An acceptance isn't mailed if it has ended by the time that the mail can go. One that an earlier
  release queued doesn't say which room it's for, so it goes if any of the seeker's stands.
