# Notes

## Open questions
None.

## Rules that always hold
What each person may see and do:

- A **visitor** can join or sign in, and sees no rooms and no people.
- A **seeker** is a member who has described themselves. They see the rooms that fit them, ask about
  those or hide them, and withdraw their own requests.
- A **host** is a member who has described a room. They see the seekers who fit it, and accept or
  decline the requests for it. One person can be both a seeker and a host.
- **Staff** and **admins** look after accounts. They see no more of anyone's address, phone number
  or requests than a member does.

And for everyone:

1. I'm only offered a room or a seeker if none of their answers is a dealbreaker of mine, none of
   my answers is a dealbreaker of theirs, and the pairing breaks neither side's limits.
2. The count beside my dealbreaker, limits included, has only the pairings that it alone blocks. If
   I drop it, exactly that many more appear.
3. Nobody sees my room's address or my phone number unless a request between us stands accepted.
4. A request can't be made or accepted while either side's answers or limits rule it out.
5. Only I can ask in my name or withdraw my request, and only the room's host can accept or decline
   it. A request that's withdrawn or declined can't be accepted.
6. Only I can change my profile, my rooms and my contact details.
7. Everyone answers all four questions.
8. Nobody whom I accepted earlier sees my room's new address, even for a moment, unless I chose to
   show it to them by name.
9. Nothing that a seeker does can keep me from declining them, and after that they can't ask about
   that room again.
10. If I take a step and nothing else has changed, exactly the number shown more appear, and none
    disappears. No smaller change would bring any.
11. Nobody is sent my need-by date, or told whether I marked money.
12. A room that I hide stays off my board until I unhide it.
13. Only I can hide or unhide a room for me, and nobody else can tell that I did.
14. No new photo has more than 25 million pixels.
15. I can always end an acceptance that I'm part of, even while the other side is disabled.
16. I'm never mailed that a request was accepted after I've been mailed that it was declined.

## Other rules
- Pets can have several answers, such as cats and dogs. Each other question has one.
- A dealbreaker is one answer or one limit. "Cats" and "Dogs" are two, so a home that has both is
  counted beside neither.
- "No pets" and "no smoking" are worded to describe the home or the person, and never as a ban.
- Each profile and each room has two limits, which start unset. The money limit blocks a pairing
  whose rent exceeds the budget. The need-by date blocks one whose other side is available or moving
  from a later day. Equal amounts and dates pass.
- A pairing that both sides' money limits block is counted beside neither.
- A need-by date can't be before its writer's own "Moving from" or "Available from", whichever of
  the two is edited, and even by an Undo.
- Dates are compared as saved, so a passing day changes no board. A need-by date that's before today
  on its owner's device says so to them, and can still be saved.
- Drop unmarks the money limit, or clears the date.
- A limit's row offers a step: the smallest rise in the budget, cut in the rent or delay of the date
  that would bring another match, if any would. It may bring more than Drop, since it can satisfy
  the other side's money limit too. Steps don't affect "Costing you the most".
- A step saves just its figure, keeps the limit, mails nobody and offers Undo.
- A step, the Drop of a date, and the Undo of either are refused unless the figure is still the one
  that they start from. One that was changed and then changed back counts as the same.
- A host can have up to ten rooms, and each has its own answers and dealbreakers.
- A date that has already come is shown as "now". Rooms and profiles don't expire.
- Nobody is paired with themselves.
- A seeker can keep their profile from hosts. They still see rooms, and a host sees them once asked.
- Nobody is shown anyone else's dealbreakers, though they may work them out by changing their own
  answers or figures, or from a step that brings more than Drop.
- Dealbreakers that tie for the highest count are all marked as costing the most, unless it's zero.
- The counts cover the whole board, whatever is in the search box. So does the number that's hidden.
- "Not for me" hides a room from that seeker's list, its search and its heading, on every device,
  and offers Undo. The panel still counts it among those that fit. Hosts can't hide seekers.
- A hidden room is in no dealbreaker's count or step. If just one of the seeker's dealbreakers blocks
  it, and none of the host's, the breakdown has it under "Hidden, and blocked by one of yours". That
  line is shown only when there are any.
- The board says how many hidden rooms would otherwise be on it, if any would. "Show them again"
  unhides those, and also any that are off the board or no longer fit.
- Hiding a room that's already hidden does nothing, and so does unhiding one that isn't. Hiding any
  other room that isn't on the seeker's board is refused, in the same words whatever the reason.
- A hidden room's page and its requests work as usual, and its host still sees the seeker. An
  invitation to it is saved, but doesn't unhide it, isn't mailed then or later, and doesn't use up
  the host's one mail a day.
- Once a hide, a Drop or a step is saved, leaving the page is immediate and silent, even while Undo
  is offered. Leaving before the server has confirmed one warns.
- On a phone, which is a screen up to 640 pixels wide, each side's panel starts with just its top
  row. If it has more, a button shows them.
- Messages that offer Undo keep clear of the navigation. A phone shows just the newest two, and an
  older one doesn't come back.
- A seeker has one request for a room. They can ask again after withdrawing, but a decline is final.
- A host can decline any request once, even a withdrawn one. That doesn't affect their other rooms.
- Any change since a request's card was drawn stops an acceptance. A card can't end an acceptance
  that it doesn't show.
- A request that's ruled out stays in both lists, and can be accepted once the clash goes. Each side
  is told which of their own dealbreakers and limits are in the way. If only the other side's are,
  it reads the same whichever they are.
- A host can accept several seekers, as for viewings, even after taking the room off the board.
- A disabled member's rooms, profile and requests are hidden until staff enable them again, except
  that an accepted request stays in the other side's list. It has their name and the request's
  message, says "This member isn't available just now", and has no address, number or profile.
  Withdrawing or declining it mails nobody, and takes it off the list until they're enabled.
- Deleting a room deletes its requests, invitations and photos, and forgets who hid it. Nothing else
  removes a request.
- An acceptance shows the seeker the room's address and the host's number, and shows the host the
  seeker's number. It outlasts later changes to either side's answers, figures or limits.
- An accepted pair see each other's current numbers, so they see a later edit too. Withdrawing or
  declining hides the details again, and no edit by the other side can hold that up.
- If a save changes the text of a room's address while anyone stands accepted, the host is first
  shown their names. The host can show them the new address, decline them all, or go back to the
  form. The edit and the declines are saved together or not at all. No other edit asks anything.
- If someone who wasn't named stands accepted by the time the host chooses, nothing is saved, and
  the host is asked again. A request that isn't accepted by then is left as it is. The choice is
  about people, so it covers someone who was named and has since been accepted anew.
- A disabled seeker isn't named, and their acceptance ends whenever a changed address is saved.
- A listing, a profile or a message is refused if it plainly has its writer's own number or street
  address in it, from their profile or any of their rooms. Text that's already saved isn't checked
  again when those change, and a member's name is never checked.
- A revealed number is a link to call, unless an extension or a second number is saved with it.
- A host can invite a seeker who fits to ask, once for each room. That isn't an acceptance.
- A request, an answer or an invitation mails the other side a link, and nothing else. Asking again
  within a day doesn't, and nor does declining a request that stands withdrawn. A host's invitations
  mail each seeker at most once a day, and no news is mailed to a member while they're disabled.
- An acceptance isn't mailed if it has ended by the time that the mail can go. One that an earlier
  release queued doesn't say which room it's for, so it goes if any of the seeker's stands.
- A room can have six JPEG or PNG photos of up to 8 MB, and the first is its cover. Each loses its
  file name and its saved location as it arrives. Photos have no total quota.
- Photos that are chosen or dropped together keep their order, and the first get the places. One
  that's refused, canceled or fails doesn't hold up the rest, and goes last if it's tried again.
- A photo with too many pixels is refused with the limit, and one whose dimensions can't be read is
  refused as not a picture. Photos that were saved before that limit stay.
- A listing or a profile that isn't saved yet stays on the device, until it's saved or discarded or
  its writer signs out.
- A profile can be hidden, but not deleted.
