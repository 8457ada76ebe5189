# Reviews

## 2027-01-08, of 0296d39

Five bugs, none of which loses saved data, leaks an address or gives a wrong count. Each was seen on
the built server, through its calls or in Chromium.

### Bugs, worst first

1. **A change that was saved is reported as perhaps lost.**
   - Input: on the board, press "Not for me", Drop or a step. Three seconds later, while its Undo
     toast is still up, reload the page, close the tab or sign out.
   - Right: the page leaves at once and says nothing, since the change is saved and has been shown.
     That's what happens once the toast has gone.
   - Seen: a reload makes the browser ask whether to leave. After a reload or a close, the next page
     says "Your last change may not have been saved before you left. Please check.", and still does
     15 seconds later. "Sign out" shows "Please keep this page open while your changes are sent",
     and takes 8.6 seconds where it usually takes 0.3.
2. **Ordinary text is refused as an address or a number.**
   - Input: with the address "12 North Street, Salem", save the description "A 10x12 north-facing
     room." Or, as a member whose own room is at "100 Park Avenue", ask about another room with "Is
     the $100 parking optional?"
   - Right: both go through. NOTES.md refuses only text that plainly has the writer's details, and
     README.md says that a seeker who fits can ask.
   - Seen: "Take “12 North” out of what you wrote", and the same for “100 Park”. Also refused are
     "Rent 1150, west-facing window." at "150 West 85th Street", "Close to 2 Brooklyn parks." at "14
     Alder Road, Apt 2, Brooklyn, NY 11215", and "Free from 2027-04-01." with the number
     202-704-0188.
3. **A revealed number can be a link to a different number.**
   - Input: a seeker saves "555-0142 & 555-0777", and is accepted.
   - Right: plain text, since NOTES.md says that there's no link if an extension or a second number
     is saved with it. Any link should dial the number that's shown.
   - Seen: the host gets a link to `tel:55501425550777`, as they do with just a space between the
     two. "503-555-0142 *12" links to 503555014212, and "503-555-0142 (9-5)" to 503555014295.
     "+44 (0)20 7946 0958" keeps the 0 that mustn't be dialed after +44.
4. **Photos that are chosen together are saved out of order, so the wrong one is the cover.**
   - Input: in one press of "Add photos", choose JPEGs of 4, 2 and 3 MB, in that order.
   - Right: that order, with the 4 MB one as the cover. NOTES.md says that the first is the cover,
     and README.md that photos keep the order that they were added in.
   - Seen: 2, 3, 4 in both tries with uploads held to 20 Mbit/s. At full speed it was 3, 2, 4 once,
     and right once. The host has no way to reorder them, other than to remove them and start again.
5. **A PNG can end up on its side.**
   - Input: a PNG of 1280 by 900 whose `eXIf` chunk has orientation 6. Chromium draws it upright, at
     900 by 1280.
   - Right: it's shown the same way up, as a JPEG with that orientation is. NOTES.md says that a
     photo loses just its file name and location.
   - Seen: the photo that seekers are sent is drawn at 1280 by 900.

### For the owner to decide

README.md or NOTES.md names each of these gaps, apart from the last. I tried them, and each could
hurt someone.

- **An address can be published before any acceptance.** The check let through "9 Elm St" for "9 Elm
  Street". It also let through the whole address, word for word, for "One Park Avenue, New York" and
  "Rose Cottage, Mill Lane, Ely". A member named "Ned 555-0333" shows that number to every host whom
  he fits.
- **A new phone number is shown to everyone who stands accepted,** with no question, though a new
  address asks first. A host who changes their number to shake someone off gives it to them.
- **A declined pest can ask about each of the host's other rooms.** Only staff can stop a person.
- **Dealbreakers and limits can be worked out.** By changing only my own answers and date, I found
  that a host refuses cats and needs someone by April 15.
- **A money step can tell that a host marked money,** though rule 11 says that nobody is told. With
  a budget of $900 and such a room at $1,000, the row reads "+0 rooms", above "Raise your budget to
  $1,000: +1 room".
- **A hidden room that a dealbreaker later blocks is mislabeled** (the open question in NOTES.md).
  Sam hides the Farm and then marks Dogs. Dogs shows +0, and the Farm is under "Blocked by several,
  or by theirs", which is untrue. Nothing on the board says that a room is hidden, or offers to show
  it again.
- **On a phone, Undo toasts cover the nav, and pile up.** Hiding seven rooms in five seconds covered
  nearly half of a screen of 390 by 800.

### What else I tried, and found nothing wrong in

- 5,000 random moves by six members, with five kills and restarts, against a separate model of the
  boards, counts, steps, hiding, requests and who is sent an address.
- Data from the release before hiding, dates in the years 0 and 9999, and 2,000 rooms. With those, a
  board took 65 ms to fetch, and a hide half a second to show.
- An acceptance racing a new address, and ten uploads racing for six places.
- Whether a host's open page is sent anything when a seeker hides or unhides their room. It isn't.
- Double clicks on "Not for me", the folded panel on a phone, a draft that's overtaken by a Drop, a
  second member on the same device, and Enter, Escape, Back and a reload around the address dialog.
- 70 JPEGs and PNGs, compared pixel by pixel after cleaning. A JPEG with stray bytes between its
  segments is refused, though Chromium draws it.
- Photos fetched or added by outsiders, inviting a member's address, and joining with an invited one.

## 2027-01-08, a second review, of 053de59

Three more bugs, none of which loses saved data, leaks an address or gives a wrong count. Each was
seen on the built server, with Chromium and a stand-in mail relay. The code hasn't changed since the
review above, and I didn't try its five bugs again.

### Bugs, worst first

1. **One member's photos can freeze other people's boards.**
   - Input: a host gives each of their rooms a cover that's a valid 1-bit PNG of 23,000 by 23,000
     pixels. The file is 110 KB. A seeker who fits them opens the board.
   - Right: the upload is refused, or the board opens as usual. Anyone may join, and new rooms come
     first on the screen that seekers start on.
   - Seen: every upload is saved. The seeker's tab took 2.4 GB with one such room and 9.5 GB with
     four, where four ordinary covers took 0.2 GB. With eight, in one try on a machine of 24 GB, it
     hadn't been drawn after three minutes. An account can have ten rooms.
2. **A seeker can be mailed "accepted" after "declined".**
   - Input: Hana accepts Sam while the relay answers "451 try later". It's well again 30 seconds
     later, and 15 seconds after that she presses "Decline after all".
   - Right: Sam's last mail says that he was declined, since he was. The acceptance's mail comes
     before it or not at all.
   - Seen: "Your request was declined" came at once, and "Your request was accepted" four minutes
     later, with a later Date. Neither names the room. The page is right, if he follows the link.
3. **Deleting a room is refused after its host adds a photo.**
   - Input: on a room's screen, add a photo and wait until it's shown. Then press Delete, and "Delete
     the room". Nobody else does anything.
   - Right: the room is deleted, as it is after the host's own Drop, step, edit or "Take off the
     board".
   - Seen: the room stays, with "That wasn't saved, because this has changed since you opened it",
     in all four tries, even 15 seconds after the upload. A second Delete works.

### For the owner to decide

Each follows from a rule in NOTES.md or a limit in README.md. I tried them, and each could hurt
someone.

- **An acceptance can't be ended while the other side is disabled, and comes back with them.** Staff
  disable Hana, who had accepted Sam. His request vanishes, so he can't withdraw, and he changes his
  number. Once she's enabled, she's shown the new one. Nor can a host decline a disabled seeker.
- **Someone who is declined or disabled can come straight back.** With sam@example.com disabled,
  sam+2@example.com joined as "Sam" and asked about the same room.
- **Deleting a room tells nobody.** An accepted seeker, who may have a viewing, gets no mail, and the
  request is just gone from their list. Any other way for a host to end an acceptance mails them.
- **An invitation can be hard to find.** Its mail links to the board, and only a badge on the room's
  card shows it. With 42 rooms that was on page 2, and nothing on page 1 or under Requests spoke of it.
- **A board is costly on a phone,** since covers are sent at full size. With photos of 3.9 MB,
  scrolling down the first page fetched 74 MB.

### What else I tried, and found nothing wrong in

- Mail: a relay that refuses or defers one member among others, the links, and non-ASCII addresses.
- Accounts: staff inviting an invited admin again, a disabled invitee joining, an address in another
  case, a member's address as ADMIN_EMAIL, and a new password while the address dialog is open.
- Back and a second tab after signing out, ten tabs through a restart, and plain HTTP on a local name.
- Forms: amounts such as "1,200" and "850.50" in English and German, half-typed dates, far time zones,
  drafts that are restored or clash with another device, and a room that goes while someone types.
- Double clicks on Drop and "Remove photo", odd addresses and searches, and ten screens at 360 pixels.
- Photos sent as HTML or SVG, too large or too many, and a kill during an upload. Refused and removed
  ones leave nothing on the disk.
- A log or a photo that's cut short, a missing data folder, and two servers on one folder.
- A host with 1,000 requests, whose list took about three seconds to open, and ending 50 acceptances
  with one new address.

I couldn't try a backup, since the tool that `stet deploy` needs wasn't installed.
