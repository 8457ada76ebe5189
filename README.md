# Rooms Without Dealbreakers

A spare room board. Hosts and seekers answer the same four questions, and mark the answers that they couldn't live with. They can make money and a need-by date dealbreakers too, which are called limits. Each sees only the pairings that pass both ways, how many more each dealbreaker is costing them, and the smallest step in a limit's figure that would bring another. A seeker can hide a room that's not for them. They ask about one that is, and the host's acceptance reveals the address and both phone numbers. A host can always decline, and if their address changes, they choose whether those whom they've accepted see the new one. Hosts can add photos and invite seekers to ask, and both sides get mail when there's news.

    stet run --watch    # serves it at http://127.0.0.1:8081, and prints the mail with your code to join
    stet test           # runs the tests
    stet prove          # proves the claims

The first two need Node 22.15 or later. NOTES.md has the rules.

Start reading at share/questions.stet and src/matching.stet. src/rules.stet says how the data may change, and src/access.stet who may see it. Proofs that span several calls are in src/*_proofs.stet. The screens are in site/src/. Amounts are in US dollars, which share/fields.stet sets.

## What's proved

These rules are proved of the server's code. Four things apply to all of them:
- **The page is only tested:** what it draws, and that each form and button sends what it should. So are accounts, including that disabling one takes its owner off the board.
- **A "call" is any read or write of rooms, profiles or requests.** src/every_call.stet lists them. Signing in and the other account routes aren't among them, and nor is sending a photo's file.
- **The check for your own address or number in what you write is only tested.** It can refuse any listing, profile or message, even where a rule below says that one goes through.
- **The proofs take Stet's libraries on trust,** including who they say is signed in. They say nothing of timing, or of a call that panics.

### The board
- Your board has every listed room or seeker that passes both sides' dealbreakers and limits, once each, and no others. It leaves out your own, disabled members', and rooms that you've hidden.
- Each of your dealbreakers and limits has a count. If you drop one and nothing else changes, exactly that many more appear. The totals above the counts include hidden rooms.
- If you take a step and nothing else changes, exactly its count more appear, and none disappears. No smaller change would bring any, and a limit has no step only if no figure would bring one.
- A step, or a limit's Drop or Undo, saves just that one figure or mark. A figure is changed only if it's still the one that the press started from.
- Dropping an answer leaves your other dealbreakers as they were.
- Your need-by date can't be saved earlier than your own "Moving from" or "Available from".
- Answers that skip a question are refused.

Only tested: what each card says, the order of seekers, that Undo puts a dropped answer back, that a step mails nobody, and that answers which contradict each other are refused.

### Hidden rooms
- A room that you hide stays off your board, whatever calls anyone makes, until you unhide it or it's deleted. Only you can hide or unhide it.
- You can hide any room on your board, and hiding it twice is harmless. Hiding any other room is refused.
- Hiding or unhiding changes nothing else that's saved. "Show them again" unhides all that you've hidden, and nothing that anyone else has.
- The number that's hidden counts just the rooms that would otherwise be on your board.
- The number that's "Hidden, and blocked by one of yours" counts just the hidden rooms that don't fit, and would if you dropped one dealbreaker.
- Anyone else's call gets the same reply, whether or not you've hidden a room.
- An invitation to a hidden room doesn't mail you, or use up the host's one mail a day.

Only tested:
- That such an invitation is saved, and that the host can't tell afterward that it wasn't mailed.
- That hiding lasts through a restart, leaves the panel as it was, and doesn't affect the room's page or requests.

### Requests and invitations
- No request is made or accepted while either side's answers or limits rule it out. None is made for your own room, or for one that's off the board.
- Only the seeker asks, withdraws or writes the message, and only the host accepts or declines. Only a waiting request is accepted. A decline is final, and a second one is refused.
- A request or an invitation is removed only with its room.
- A host can invite only someone who fits, while both they and the room are on the board, and only once for each room.
- Asking, answering or inviting can queue mail only to the other side, and only about that move. Each answer queues one mail, except that declining a withdrawn request or a disabled seeker queues none.
- Each try at mailing an acceptance first checks that the request is accepted, and sends nothing if it isn't.
- A seeker can withdraw from an acceptance, and a host can end one, even while the other side is disabled, unless the request itself has changed since their screen was drawn. A host's card that doesn't show an acceptance can't end one.
- A disabled member's request is shown only if it's accepted, and then without their profile.

While neither side is disabled:
- A seeker who fits a room on the board can ask, unless they have a request that's waiting, accepted or declined. The host can accept it from an up-to-date card while it still fits.
- The host can decline a request that's waiting, ruled out or withdrawn, however old their card is. No call of the seeker's can prevent that, and they can't then ask again.
- A seeker can withdraw a waiting request, unless it has changed since their screen was drawn.

Only tested:
- That your lists have all of your requests, in order and with the right standing, and what each refusal says.
- That a card which shows an older acceptance can't end a newer one, and that a fair invitation goes through.
- When asking or inviting queues a mail, the limit of one a day, and the sending. That includes that a decline can't overtake an acceptance which is on its way, that one which stands outlasts an outage, and the check of mail that an earlier release queued.

### Addresses and phone numbers
- A saved address or number is given only to its owner, or to the other side of an accepted request while its owner isn't disabled. It makes no difference to the reply to anyone else's call, even an admin's. No call copies it into a room, a profile, a request or any other row.
- While neither is disabled, an accepted request gives each side just the details that the other saved.
- A seeker who was accepted earlier is given a new address only if the host chose to show it to them by name.
- A valid, up-to-date edit of the address is saved if the host's choice names every accepted seeker who isn't disabled, and is refused otherwise. It declines those who are disabled, and the rest if the host chose that. It touches no other request, and queues mail only to those whom it declines.
- Any other edit of a listing needs no choice, touches no request and queues no mail.

Only tested: that no address or number reaches a mail or the log, that each seeker whom a new address declines gets just one mail, and that a refused edit saves nothing.

### Who else sees or changes what
- Only you can change your profile, your rooms, their photos and your contact details. A profile or a listing that's saved is just as it was sent.
- A deleted room leaves no requests, invitations, photos or contact details on record.
- Just three kinds of seeker may open a room: one who fits while it's on the board, one who fits and is waiting to hear, and one who is accepted. None may if its host is disabled.
- Someone's card doesn't depend on their dealbreakers or limits. Those affect a room's page, a request, your counts and who is on your board in just one way, which is whether they rule you out. A money step can tell more (see Limits).
- Cleaning a photo of its location never makes the file larger.
- An upload is refused unless dimensions are found in it, and they come to at most 25 million pixels. Finding them is only tested.

Only tested:
- That a valid profile or new listing goes through, and the limits of ten rooms and six photos.
- That a room's page and photos follow the rule on who may open it.
- That no other reply tells more of someone's dealbreakers, and that outsiders, even admins, can't tell that a request exists.
- That a photo loses its location and keeps its picture, and that photos which are chosen together keep their order.

### As the code changes
The rules in src/rules.stet are proved for every change to the data, including any that's added later, and are also checked as each is saved. Two more are only checked then: that only staff set someone else's name, and that only staff take someone off the board.

Everything else is only tested. Those tests include out-of-date screens, two people at once, lost replies and a restart. For privacy, they change a secret, have outsiders try every route, and compare what they're sent.

## Limits
- Answers are what people say of themselves, and anyone can change theirs to see other rooms.
- Dealbreakers are never shown, but someone can work out another's by changing their own answers and seeing who drops off the board. Nine saves are enough. Changing their own amount or date finds another's limits in the same way.
- A money step also counts pairings that the other side's money limit blocks. So a step that brings more than Drop shows that someone has marked money, and taking it can show who.
- The check for an address or a number in public text catches only the plain cases. It misses "123 N Main" for "123 North Main", for instance. Nothing checks a member's name, or what a photo shows.
- Photos are sent at the size that they were uploaded. One account can store 480 MB of them, and nothing limits the total but the disk. Those that an earlier release saved may have over 25 million pixels.
- Each view of the board reads every room or seeker, and is sent all that fit. With 2,000 rooms that took 30 ms, and was 2.5 MB before compression.

## Stet's parts
The page uses the look, icons, avatar, dialog, drafts, toasts, relative_time, uploads, zoomable, and data_table's pagination. It leaves out these:
- **data_table's tables,** since rooms, seekers and requests are cards, and People is the starter's list.
- **tabs,** since most people only send requests or only receive them, so one tab would be empty.
- **combobox's MultiSelect,** since a question has at most four answers, and they should all be in view.
- **sortable,** since a room's few photos just keep the order that they were added in.
- **menus and tooltips,** since each screen's few buttons fit on it.

## Putting it online
For a hosting service, run `stet release --verify --target x86_64-linux-gnu` and then `stet deploy docker`, which adds a Dockerfile and out/backup. Ship everything in out/, and give it these settings. `stet doc DEPLOY BACKUPS` has the rest.
- HOST=0.0.0.0 serves other machines, and PORT is 8080 by default. HOSTS lists the names that people call it by, separated by commas, such as notes.example.com or a router's nas.lan or nas.fritz.box. The server refuses any other, apart from an address or a local name such as localhost.
- STET_BEHIND_PROXY=https says that a proxy in front of it handles TLS. With no proxy, as on a local network, set it to `none`. Passwords and cookies then travel unencrypted.
- DATA is the folder that it saves in, which has to be on a disk that lasts. After the first start, set DATA_THERE=1, so that it won't start empty if that disk is missing. Back it up with `out/backup --from FOLDER --to NEW_FOLDER`, and never with cp.
- ADMIN_EMAIL and ADMIN_PASSWORD add an admin. Use an address that's yours, since its mail can reset the password. If no admin can sign in, a new address adds another. Staff can invite members and disable them. Admins give roles, and can demote or disable each other.
- SMTP is the mail relay's HOST:PORT, and SMTP_LOGIN is user:password@HOST if it needs a login. MAIL_FROM is the sender's address, and SITE_URL is where a mail's links lead. A built server starts without these, but then nobody can join. `SMTP=log` prints the mail instead.

Data from an earlier release opens with nothing hidden, and with limits unset if it had none. An earlier release refuses data that has limits or hidden rooms, and doesn't send mail that this one queued, so take a backup before you upgrade.
