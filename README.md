# Rooms Without Dealbreakers

A spare room board. Hosts and seekers answer the same four questions, and mark the answers that they couldn't live with. Each sees only the pairings that pass both ways, and how many more each dealbreaker is costing them. A seeker asks about a room, and the host's acceptance reveals the address and both phone numbers. Hosts can add photos and invite seekers to ask, and both sides get mail when there's news.

    stet run --watch    # serves it at http://127.0.0.1:8081, and prints the mail with your code to join
    stet test           # runs the tests
    stet prove          # proves the claims

The first two need Node 22.15 or later. NOTES.md has the rules, and the choices that the brief left open.

Start reading at share/questions.stet and src/matching.stet. src/rules.stet says how the data may change, and src/access.stet who may see it. The screens are in site/src/. Amounts are in US dollars, which share/fields.stet sets.

## What's proved

| Proved | Only tested |
|-|-|
| The functions that find your matches return only pairings that pass in both directions. | That none is missing, and that the screens list just those. |
| For any list of rooms or seekers, a dealbreaker's count is exactly how many more of them would fit without it. | That the list that's counted is the board's, and what the page draws from the counts. |
| No change can make or accept a request while either side's answers rule it out. | That a request that fits can be made and accepted. |
| Only the seeker asks or withdraws, and only the host accepts or declines. Only a waiting request is accepted, and a declined one isn't reopened. | What each refusal says. |
| Only you can change your profile, your rooms, their photos and your contact details. | That what's saved is what you typed. |
| Just three functions can read a saved address or number. They give it only to its owner, or to the other side of an accepted request. | That each query passes them the real caller, and that no copy leaks. Tests change an address or a number, and compare what outsiders are sent. |
| The check that's run on every set of answers passes none that skips a question. | That it refuses answers that contradict each other. |

The proofs take Stet's libraries on trust. Everything else is only tested, including the page, accounts, mail, hiding disabled members, and removing a photo's location. The scenes also try out-of-date screens, two people at once, lost replies and a restart.

## Limits
- Answers are what people say of themselves, and anyone can change theirs to see other rooms.
- The check for an address or a number in public text catches only the plain cases, and nothing checks what a photo shows.
- Photos are sent at the size that they were uploaded.
- Each view of the board reads every room or seeker. It hasn't been tried under load.

## Stet's parts
The page uses the look, icons, avatar, dialog, toasts, relative_time, uploads, zoomable, and data_table's pagination. It leaves out these:
- **data_table's tables,** since rooms, seekers and requests are cards, and People is the starter's list.
- **tabs,** since most people only send requests or only receive them, so one tab would be empty.
- **combobox's MultiSelect,** since a question has at most four answers, and they should all be in view.
- **sortable,** since a room's few photos just keep the order that they were added in.
- **menus and tooltips,** since each screen's few buttons fit on it.

## Putting it online
For a hosting service, run `stet release --verify --target x86_64-linux-gnu` and then `stet deploy docker`, which adds a Dockerfile and out/backup. Ship everything in out/, and give it these settings. `stet doc DEPLOY BACKUPS` has the rest.
- HOST=0.0.0.0 serves other machines, and PORT is 8080 by default. HOSTS lists the names that people call it by, separated by commas, such as notes.example.com or a router's nas.lan or nas.fritz.box. The server refuses any other, apart from an address or a local name such as localhost.
- STET_BEHIND_PROXY=https says that a proxy in front of it handles TLS. With no proxy, as on a local network, set it to `none`. Passwords and cookies then travel unencrypted.
- DATA is the folder that it saves in, which has to be on a disk that lasts. After the first start, set DATA_THERE=1, so that it won't start empty if that disk is missing. Back it up with `out/backup --from FOLDER --to NEW_FOLDER`, and never with cp.
- ADMIN_EMAIL and ADMIN_PASSWORD add an admin. Use an address that's yours, since its mail can reset the password. If no admin can sign in, a new address adds another. Staff can invite members and disable them. Admins give roles, and can demote or disable each other.
- SMTP is the mail relay's HOST:PORT, and SMTP_LOGIN is user:password@HOST if it needs a login. MAIL_FROM is the sender's address, and SITE_URL is where a mail's links lead. A built server starts without these, but then nobody can join. `SMTP=log` prints the mail instead.
