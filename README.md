# Rooms Without Dealbreakers

This is a board for spare rooms, which helps people find someone whom they can live with.

Hosts describe a room and seekers describe themselves, by answering the same four questions about pets, smoking, guests and quiet hours. Each marks the answers that they couldn't live with, which are their dealbreakers. They can also make money or a need-by date a dealbreaker, and those two are called limits.

The board shows only the pairings that pass both ways. Beside each of your dealbreakers, it counts how many more would appear if you dropped that one. A limit can also offer a step, which is the smallest change to your budget, rent or date that would bring another match.

A seeker asks about a room that they like, and can hide one that they don't. If the host accepts, the seeker sees the address, and each sees the other's phone number. Hosts can also add photos and invite seekers to ask, and both sides get mail when there's news.

## Try it

You need Stet, and Node 22.15 or later. Start the board from this folder:

    stet run --watch

It's ready when it prints `Open http://127.0.0.1:8081`. It prints each mail in that terminal, and sends none.

1. **Join as a host.** Open http://127.0.0.1:8081 and press "Create an account". Enter `hana@example.com`, the name `Hana` and the password `a-long-password`, and press "Join". The terminal prints a code, on the line after "Your code to join". Enter that, and press "Join" again.
2. **List a room.** Press "Your rooms" and then "List a room". Give it the title `Attic`, the neighborhood `Riverside`, a rent of `800`, any date and a short description. Answer "Dogs", "Nobody here smokes", "Guests most weeks" and "Quiet by 10 pm", and leave the dealbreakers unmarked. Enter the address `14 Alder Road` and the phone number `555-0199`, and press "List this room".
3. **Join as a seeker.** Open the same address in a private window, so that Hana stays signed in. Join as `Sam`, with `sam@example.com` and the new code that's printed.
4. **Describe yourself.** Press "Describe yourself", and answer "Bringing no pets", "Non-smoker", "Guests most weeks" and "Quiet by 10 pm". Under "I couldn't live with", mark "Dogs". Write a line about Sam, enter a budget of `900`, any date and the phone number `555-0101`, and press "Save and see rooms".
5. **See what a dealbreaker costs, and drop it.** The board says "0 rooms fit you", and its panel has "+1 room" beside Dogs. Press "Drop", and the Attic appears.
6. **Ask.** Open the Attic, write a message, and press "Send request". Sam can't see the address yet.
7. **Accept.** In Hana's window, press "Requests", "Accept" and then "Accept and share". She now sees 555-0101, and Sam's window shows 14 Alder Road and 555-0199.

## Working on it

`stet test` runs the tests, and `stet prove` proves the claims. NOTES.md has the rules, and AGENTS.md says what to keep in mind when you change the code.

Start reading at share/questions.stet and src/matching.stet. src/rules.stet says how the data may change, and src/access.stet says who may see it. Proofs that span several calls are in src/*_proofs.stet, and the screens are in site/src/. Amounts are in US dollars, which share/fields.stet sets.

## What's proved

The proofs are about the server's calls that read or write rooms, profiles and requests, which src/every_call.stet lists. They take Stet's libraries on trust, including who they say is signed in, and they say nothing of timing or of a call that panics.

- **Matches.** Your board has every listed room or seeker that passes both ways, and no others. It leaves out your own, those of disabled members, and rooms that you've hidden.
- **Counts.** If you drop a dealbreaker or take a step, and nothing else changes, exactly its count more appear. A step loses no match, and no smaller change would bring one.
- **Hidden rooms.** Only you can hide or unhide a room for yourself, and it stays off your board until you unhide it. Anyone else's call gets the same reply whether or not you've hidden it.
- **Requests.** None is made or accepted while either side's dealbreakers rule it out. Only the seeker asks or withdraws, only the host accepts or declines, and a decline is final.
- **Fair requests go through.** While neither side is disabled, a seeker who fits a room on the board can make a first request, and the host can accept it from an up-to-date card while it fits. The host can decline a waiting request whatever the seeker does. Either side can end an acceptance from a card that shows it as it stands, even while the other is disabled.
- **Addresses and phone numbers.** A saved one is given only to its owner, or to the other side of an accepted request while its owner isn't disabled. It makes no difference to the reply to anyone else's call, even an admin's. A seeker who was accepted earlier gets a new address only if the host chose that by name.
- **Other people's dealbreakers.** Someone's card doesn't depend on their dealbreakers. Those affect a room's page or a request only by whether they rule you out.
- **Your own data.** Only you can change your profile, your rooms, their photos and your contact details. A deleted room leaves no requests, invitations, photos or contact details on record.
- **Mail.** Asking, answering or inviting can queue mail only to the other side. Each try at mailing an acceptance first checks that the request is accepted.

The rules in src/rules.stet are proved for every change to the data, including any that's added later.

## What's only tested

- The page is only tested, both what it draws and what its forms and buttons send.
- So are accounts and signing in, including that disabling someone takes them off the board. That only staff can do so, or can set someone else's name, is checked as each change is saved.
- So is the check for your own address or number in what you write. It can refuse any listing, profile or message, even one that would go through by the proofs above.
- So are reading a photo's dimensions, removing its location and sending its file.
- So are sending mail, its order, the limit of one a day, and the check of mail that an earlier release queued. So is that no address or number reaches a mail or the log.
- So are the order of your requests, that your lists have all of them, and that outsiders can't tell that one exists.

Take anything else to be only tested too. The tests include out-of-date screens, two people at once, lost replies and restarts. For privacy, they change a secret, have outsiders try every route, and compare what those are sent.

## Limits
- Answers are what people say of themselves, and anyone can change theirs to see other rooms.
- Dealbreakers are never shown, but someone can work out another's by changing their own answers and seeing who drops off the board. Nine saves are enough. Changing their own amount or date finds another's limits in the same way.
- A money step also counts pairings that the other side's money limit blocks. So a step that brings more than Drop shows that someone has marked money, and taking it can show who.
- The check for an address or a number in public text catches only the plain cases. It misses "123 N Main" for "123 North Main", and any address with no digits, such as "Rose Cottage, Mill Lane". Nothing checks a member's name, or what a photo shows.
- That check also refuses some ordinary text, such as "A 10x12 north-facing room" from a host at 12 North Street.
- A revealed number links to a wrong one if it's two numbers with only "&" or a space between them, or if it has "*12", "(9-5)" or "+44 (0)" in it.
- A new phone number is shown to everyone who stands accepted, though a new address asks first.
- Someone who is declined can still ask about the host's other rooms. They can also join again with another email address, and so can someone who is disabled.
- An invitation shows only on its room's card, which may not be on the board's first page.
- Deleting a room mails nobody, not even a seeker who was accepted.
- The first Delete of a room after adding a photo is refused. A second works.
- A PNG loses its saved orientation, so it can end up on its side.
- Photos are sent at the size that they were uploaded. One account can store 480 MB of them, and nothing limits the total but the disk. Those that an earlier release saved may have over 25 million pixels.
- Each view of the board reads every room or seeker, and is sent all that fit. With 2,000 rooms that took 30 ms, and was 2.5 MB before compression.

## Stet's parts
The page uses the look, icons, avatar, dialog, drafts, toasts, relative_time, uploads, zoomable, and data_table's pagination. It leaves out these:
- **data_table's tables,** since rooms, seekers and requests are cards, and People is the starter's list.
- **tabs,** since most people only send requests or only receive them, so one tab would be empty.
- **combobox's MultiSelect,** since a question has at most four answers, and they should all be in view.
- **sortable,** since a room's few photos just keep the order that they were added in.
- **menus and tooltips,** since each screen's few buttons fit on it.

## Putting it online
For a hosting service, run `stet release --verify --target x86_64-linux-gnu` and then `stet deploy docker`, which adds a Dockerfile and out/backup. Ship everything in out/, and give it these settings. `stet doc DEPLOY BACKUPS` has the rest.
- HOST=0.0.0.0 serves other machines, and PORT is 8080 by default. HOSTS lists the names that people call it by, separated by commas, such as notes.example.com or a router's nas.lan or nas.fritz.box. The server refuses any other, apart from an address or a local name such as localhost.
- STET_BEHIND_PROXY=https says that a proxy in front of it handles TLS. With no proxy, as on a local network, set it to `none`. Passwords and cookies then travel unencrypted.
- DATA is the folder that it saves in, which has to be on a disk that lasts. After the first start, set DATA_THERE=1, so that it won't start empty if that disk is missing. Back it up with `out/backup --from FOLDER --to NEW_FOLDER`, and never with cp.
- ADMIN_EMAIL and ADMIN_PASSWORD add an admin. Use an address that's yours, since its mail can reset the password. If no admin can sign in, a new address adds another. Staff can invite members and disable them. Admins give roles, and can demote or disable each other.
- SMTP is the mail relay's HOST:PORT, and SMTP_LOGIN is user:password@HOST if it needs a login. MAIL_FROM is the sender's address, and SITE_URL is where a mail's links lead. A built server starts without these, but then nobody can join. `SMTP=log` prints the mail instead.

Data from an earlier release opens with nothing hidden, and with limits unset if it had none. An earlier release refuses data that has limits or hidden rooms, and doesn't send mail that this one queued, so take a backup before you upgrade.
