# Rooms Without Dealbreakers

A spare room board. Hosts and seekers answer the same four questions, and mark the answers that they couldn't live with. They can make money and a need-by date dealbreakers too, which are called limits. Each sees only the pairings that pass both ways, how many more each dealbreaker is costing them, and the smallest step in a limit's figure that would bring another. A seeker can hide a room that's not for them. They ask about one that is, and the host's acceptance reveals the address and both phone numbers. A host can always decline, and if their address changes, they choose whether those whom they've accepted see the new one. Hosts can add photos and invite seekers to ask, and both sides get mail when there's news.

    stet run --watch    # serves it at http://127.0.0.1:8081, and prints the mail with your code to join
    stet test           # runs the tests
    stet prove          # proves the claims

The first two need Node 22.15 or later. NOTES.md has the rules.

Start reading at share/questions.stet and src/matching.stet. src/rules.stet says how the data may change, and src/access.stet who may see it. Proofs that span several calls are in src/*_proofs.stet. The screens are in site/src/. Amounts are in US dollars, which share/fields.stet sets.

## What's proved

| Proved | Only tested |
|-|-|
| Your board has every listed room or seeker that passes both sides' dealbreakers and limits, once each, and no others. Your own and disabled members' are left out, and so are rooms that you've hidden. | What each card says, the order of seekers, and what the page draws. |
| The counts are of that same board, though the totals above them include hidden rooms. Each dealbreaker and each limit that's set has one. If you drop it and nothing else changes, exactly its count more appear. | Which one the page marks as costing the most, and that it says when a date has passed. |
| A room that you've hidden isn't on your board. No write in src/every_call.stet ends that, apart from your own unhiding and the room's deletion, and nobody else can hide one for you. The number that's hidden is of those that would otherwise be on your board. | That it lasts through a restart, and what the page says. |
| You can hide just the rooms that are on your board or already hidden. Hiding or unhiding a room changes nothing else that's saved, and unhiding them all leaves none of yours and all of everyone else's. | That a press changes nothing in the panel, that the room's page and requests work as before, and that the buttons send those calls. |
| Whether someone else has hidden a room alters no reply or refusal from any read or write in src/every_call.stet. An invitation to a hidden room queues no mail, and doesn't use up the day's one. | The routes that aren't in that list, and that such an invitation is saved. |
| If you take a step and nothing else changes, exactly its count more appear, and none disappears. No smaller change would bring any, and a limit has no step only if no figure would. | That the button shows that step, and sends it. |
| A step, or a limit's Drop or Undo, saves just that one figure or mark. A figure is saved just when it's still the one that the press started from, and no change can put a need-by date before its writer's own date. | That Undo sends the reverse of what was pressed, and that nobody is mailed. |
| The function behind an answer's Drop and Undo changes just that one dealbreaker, so Undo restores them all. | That Undo calls it, and saves the result. |
| No change can make or accept a request while either side's answers or limits rule it out, or make one for the seeker's own room or one that's off the board. | That a request is shown as ruled out, and what each refusal says. |
| Only the seeker asks or withdraws, and only the host accepts or declines. Only a waiting request is accepted, and a declined one never changes. Only asking sets its message. | That your lists of requests miss none, and their order. |
| A seeker who fits can ask, unless their request stands or was declined, or the message has their own details. The host can accept while it fits, and either side can end it. That's for members who aren't disabled, on an up-to-date screen. A withdrawal, or the end of an acceptance, goes through whatever else has changed, unless the request itself has. | The check of the message. |
| The host can decline a request that's waiting, ruled out or withdrawn, whatever its card showed, unless either side is disabled. No write of the seeker's in src/every_call.stet puts it out of reach, and they can't then ask again. A card that doesn't show an acceptance can't end one. | That the page offers Decline and sends it, and that a card which shows an older acceptance can't end a newer one. |
| No write in src/every_call.stet changes the address that an accepted seeker is given, unless it's the host's choice to show it and that choice names them. | That the page asks first, and that the choice which it sends has just the people whom it showed. |
| A valid, up-to-date edit of an address is saved just when its choice names every accepted seeker who isn't disabled. The same change declines the disabled ones, and the rest if the host chose that, and touches no other request. Any other edit needs no choice, touches no request and queues no mail. | That a refused edit saves nothing, and that going back keeps what was typed. |
| The functions that show an accepted request give each side just the address and number that the other saved. | That the lists include it, and that the page draws them. |
| The function behind a room's page and photos opens it to just three kinds of seeker: one who fits while it's on the board, one who fits and is waiting to hear, and one who is accepted. It opens no room of a disabled host. | That the page and the photos' route use its answer. |
| A second decline is refused. An invitation is saved only for someone who fits, while they and the room are on the board, and only once for each room. | That a fair invitation goes through. |
| Asking, answering and inviting queue only news of that move, and only for the other side. Each answer queues one mail, but declining a withdrawn request queues none. A new address queues only news of a decline, for those whose acceptances it ends. | That each of those gets just one, when asking or inviting queues one, the limit of one a day, and the sending. |
| A request or an invitation is removed only with its room, and a deleted room leaves no rows behind. | The limits of ten rooms and six photos. |
| Cleaning a photo never makes it larger. | That it removes the location, and keeps the picture. |
| Only you can change your profile, your rooms, their photos and your contact details. A profile or a listing is saved as it was sent. | That the page sends what you typed. |
| Just three functions can read a saved address or number. They give it only to its owner, or to the other side of an accepted request. For anyone else, even an admin, changing it alters no reply or refusal from any read or write in src/every_call.stet. | The account routes, which aren't in that list, and the sending of a photo. Tests change a secret, have outsiders try every route, and compare what they're sent. |
| No write in that list that reads or is given an address or a number copies it into another row. | That none reaches a mail or the log. |
| A card doesn't depend on its owner's dealbreakers or limits. A room's page, a request, the counts and who is on your board depend only on whether they rule you out. | That the rest of each reply, and the writes, tell no more, apart from a money step (see Limits). |
| The function that finds a request's two sides answers only those two, and only if neither is disabled. | That nobody else, even an admin, can tell that a request exists. |
| The check that's run on every set of answers passes none that skips a question. | That it refuses answers that contradict each other. |

The rules in src/rules.stet are proved for every change, including any that's added later, and are also checked as each is saved. Two more are only checked then: that only staff set someone else's name, and that only staff take someone off the board.

The proofs take Stet's libraries on trust, including who they say is signed in, and say nothing of timing or of a call that panics. Everything else is only tested, including the page and accounts. The scenes also try out-of-date screens, two people at once, lost replies and a restart.

## Limits
- Answers are what people say of themselves, and anyone can change theirs to see other rooms.
- Dealbreakers are never shown, but someone can work out another's by changing their own answers and seeing who drops off the board. Nine saves are enough. Changing their own amount or date finds another's limits in the same way.
- A money step also counts pairings that the other side's money limit blocks. So a step that brings more than Drop shows that someone has marked money, and taking it can show who.
- The check for an address or a number in public text catches only the plain cases. It misses "123 N Main" for "123 North Main", for instance. Nothing checks a member's name, or what a photo shows.
- Photos are sent at the size that they were uploaded. One account can store 480 MB of them, and nothing limits the total but the disk.
- Each view of the board reads every room or seeker, and is sent all that fit. With 2,000 rooms that took 30 ms, and was 2.5 MB before compression.

## Stet's parts
The page uses the look, icons, avatar, dialog, drafts, toasts, relative_time, uploads, zoomable, and data_table's pagination. It leaves out these:
- **data_table's tables,** since rooms, seekers and requests are cards, and People is the starter's list.
- **tabs,** since most people only send requests or only receive them, so one tab would be empty.
- **combobox's MultiSelect,** since a question has at most four answers, and they should all be in view.
- **sortable,** since a room's few photos just keep the order that they were added in.
- **menus and tooltips,** since each screen's few buttons fit on it.

## Putting it online
For a hosting service, run `stet release --verify --target x86_64-linux-gnu` and then `stet deploy docker`, which adds a Dockerfile and out/backup. Ship everything in out/, and give it these settings. `stet doc DEPLOY BACKUPS` has the rest.
- HOST=0.0.0.0 serves other machines, and PORT is 8080 by default. HOSTS lists the names that people call it by, separated by commas, such as notes.example.com or a router's nas.lan or nas.fritz.box. The server refuses any other, apart from an address or a local name such as localhost.
- STET_BEHIND_PROXY=https says that a proxy in front of it handles TLS. With no proxy, as on a local network, set it to `none`. Passwords and cookies then travel unencrypted.
- DATA is the folder that it saves in, which has to be on a disk that lasts. After the first start, set DATA_THERE=1, so that it won't start empty if that disk is missing. Back it up with `out/backup --from FOLDER --to NEW_FOLDER`, and never with cp.
- ADMIN_EMAIL and ADMIN_PASSWORD add an admin. Use an address that's yours, since its mail can reset the password. If no admin can sign in, a new address adds another. Staff can invite members and disable them. Admins give roles, and can demote or disable each other.
- SMTP is the mail relay's HOST:PORT, and SMTP_LOGIN is user:password@HOST if it needs a login. MAIL_FROM is the sender's address, and SITE_URL is where a mail's links lead. A built server starts without these, but then nobody can join. `SMTP=log` prints the mail instead.

Data from an earlier release opens with nothing hidden, and with limits unset if it had none. An earlier release refuses data that has limits or hidden rooms, so take a backup before you upgrade.
