# Notes

## Open questions
The brief doesn't settle these. Each says what the app does for now.

- **Is a dealbreaker one answer, or a whole question?** One answer. "Cats" and "Dogs" are two
  dealbreakers, so a home that has both is counted beside neither.
- **Does an acceptance end if the answers change afterward?** No. It stands until the seeker
  withdraws or the host ends it.
- **Whose phone number does an acceptance reveal?** Both. The seeker gets the room's address and the
  host's number, and the host gets the seeker's number.
- **Is rent a dealbreaker?** No. Rent, budget and dates are shown, but only the four questions
  decide who fits.
- **May someone work out another's dealbreakers?** They can. None is ever shown, but by changing
  their own answers one at a time, they can see which hide a room or a seeker. Nine saves are
  enough. A limit on changing answers would slow that, and honest corrections too.
- **Should a host be able to block a seeker who keeps withdrawing?** They can't. Someone can ask and
  at once withdraw, again and again, and the host sees each message but has nothing to decline. Only
  staff can stop them. Letting a host decline a withdrawn request would do it.
- **Should an old acceptance show a new address?** It does. A host who moves and edits their listing
  shows the new address to everyone who is still accepted, with no warning. The edit could end those
  acceptances instead.
- **May a name have a phone number or an address in it?** It may, and everyone who fits sees it.
  Refusing that would need a way to change one's name, and there's none.

## Rules that always hold
What each person may see and do:

- A **visitor** can join or sign in, and sees no rooms and no people.
- A **seeker** is a member who has described themselves. They see the rooms that fit them, ask about
  those, and withdraw their own requests.
- A **host** is a member who has described a room. They see the seekers who fit it, and accept or
  decline the requests for it. One person can be both a seeker and a host.
- **Staff** and **admins** look after accounts. They see no more of anyone's address, phone number
  or requests than a member does.

And for everyone:

1. I'm only offered a room or a seeker if none of their answers is a dealbreaker of mine, and none
   of my answers is a dealbreaker of theirs.
2. The count beside my dealbreaker includes only the pairings that it alone blocks. If I drop it,
   exactly that many more appear.
3. Nobody sees my room's address or my phone number unless a request between us stands accepted.
4. A request can't be made or accepted while either side's answers rule it out.
5. Only I can ask in my name or withdraw my request, and only the room's host can accept or decline
   it. A request that I've withdrawn can't be accepted.
6. Only I can change my profile, my rooms and my contact details.
7. Everyone answers all four questions.

## Other rules
- Pets can have several answers, such as cats and dogs. Each other question has one.
- A host can have up to ten rooms, and each has its own answers and dealbreakers.
- A date that has already come is shown as "now". Rooms and profiles don't expire.
- Nobody is paired with themselves.
- A seeker can keep their profile from hosts. They still see rooms, and a host sees them once asked.
- Nobody is shown anyone else's dealbreakers.
- Dealbreakers that tie for the highest count are all marked as costing the most, unless it's zero.
- The counts cover the whole board, whatever is in the search box.
- A seeker has one request for a room. They can ask again after withdrawing, but a decline is final.
- A request that's withdrawn or already declined can't be declined.
- A request that's ruled out stays in both lists, and can be accepted if the answers change back.
  Each side is told which of their own dealbreakers are in the way.
- A host can accept several seekers, as for viewings, even after taking the room off the board.
- A disabled member's rooms, profile and requests are hidden until staff enable them again.
- Deleting a room deletes its requests, invitations and photos. Nothing else removes a request.
- An accepted pair see each other's current details, so they see a later edit too. Withdrawing or
  declining hides them again, and no edit by the other side can hold that up.
- A listing, a profile or a message is refused if it plainly has its writer's own number or street
  address in it, from their profile or any of their rooms. Text that's already saved isn't checked
  again when those change.
- A revealed number is a link to call, unless an extension or a second number is saved with it.
- A host can invite a seeker who fits to ask, once for each room. That isn't an acceptance.
- A request, an answer or an invitation mails the other side a link, and nothing else. Asking again
  within a day doesn't, and a host's invitations mail each seeker at most once a day.
- A room can have six JPEG or PNG photos of up to 8 MB, and the first is its cover. Each loses its
  file name and its saved location as it arrives.
- A listing or a profile that isn't saved yet stays on the device, until it's saved or discarded or
  its writer signs out.
- A profile can be hidden, but not deleted.
