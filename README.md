# All Beams at Once

A mirror puzzle for several people. One laser pulse has to be split and delayed so that its pieces reach a target together, with equal strength.

A setter builds a bench in the workshop, solves it, and publishes it for an hour to a month. Players place the supplied mirrors, splitters and delay blocks, and fire. Each shot is drawn piece by piece, and can be replayed a tick at a time. When the puzzle closes, its solvers are ranked by shots and then by parts, and the layouts are revealed. Three lessons teach the game. NOTES.md has the rules, and the open questions.

    stet run --watch    # serves it at http://127.0.0.1:8081, with no settings or data
    stet test           # runs the tests; --scripts also tries the built server
    stet prove          # proves the claims

Create an account with the code that `stet run` prints in place of mailing it. You need Node 22.15 or later, and for some tests Chromium and Python 3.

## What's proved, and what's tested
| Proved | Only tested |
|-|-|
| Energy delivered, lost and still circling adds up to exactly one pulse, and none of the three is negative. | That the light takes the right paths and times, is halved evenly, is counted under the right heading, and always comes to an end. Paths and times are compared with a plain model on 3,000 crowded benches. |
| A layout solves a bench just when it keeps to the supply and the free squares, enough pieces arrive, all on one tick and equally strong, and none is circling. | Which fault is reported for a shot that fails. |
| Nothing the server does can publish a bench that its setter's layout doesn't solve, change a published bench, or change someone else's draft. | That a solved bench can be published. |
| Nothing the server does can extend or reopen a puzzle, or close it early for anyone but its setter. | That a puzzle does close when its time is up. |
| A saved shot is its player's own, in time, within the supply, counted once and never changed. Setters and solvers can't fire. | That a fair shot is saved, and only once if the network repeats it or the server crashes. |
| Queries can read a saved layout only through functions that give it to its owner, or to anyone once its puzzle has closed. | That no reply hints at a layout in another way. Tests compare outsiders' replies in two worlds that differ only in a layout. |
| Given the solvers' scores, each is ranked once, in order, at one more than the number who beat them. | Gathering those scores. |

The proofs trust Stet's store. What the page shows is only tested, by scenes that read back its beams, tables and totals.

## Where things are
- share/ has the bench and its optics, which the server and the page both use. Start at light.stet and outcome.stet.
- src/ is the server. state.stet has the saved data, rules.stet what every change has to keep, and access.stet who may see and do what.
- site/ is the page, which starts in site/src/app.stet.
- test/largest.py fires 200 of the worst known tangle at the built server.

The page uses Stet's look, data table, undo, dialogs, toasts, tabs, tooltips and shortcuts. It leaves out extra/sortable, which orders lists where parts go on fixed squares. It leaves out extra/zoomable, whose drags and double clicks already mean moving and turning a part, and extra/panes, since a bench's size follows from its shape.

Anyone can join, unless share/joining.stet says otherwise. Staff can invite members and disable them. Admins give roles, and can demote or disable each other.

## Putting it online
Stet's pages are experimental, and `stet doc KNOWN.pages` lists their known bugs.

For a hosting service, run `stet release --verify --target x86_64-linux-gnu` and then `stet deploy docker`, which adds a Dockerfile and out/backup. Ship everything in out/, and give it these settings. `stet doc DEPLOY BACKUPS` has the rest.
- HOST=0.0.0.0 serves other machines, and PORT is 8080 by default. HOSTS lists the names that people call it by, separated by commas, such as notes.example.com or a router's nas.lan or nas.fritz.box. The server refuses any other, apart from an address or a local name such as localhost.
- STET_BEHIND_PROXY=https says that a proxy in front of it handles TLS. With no proxy, as on a local network, set it to `none`. Passwords and cookies then travel unencrypted.
- DATA is the folder that it saves in, which has to be on a disk that lasts. After the first start, set DATA_THERE=1, so that it won't start empty if that disk is missing. Back it up with `out/backup --from FOLDER --to NEW_FOLDER`, and never with cp.
- ADMIN_EMAIL and ADMIN_PASSWORD add an admin. Use an address that's yours, since its mail can reset the password. If no admin can sign in, a new address adds another.
- SMTP is the mail relay's HOST:PORT, and SMTP_LOGIN is user:password@HOST if it needs a login. MAIL_FROM is the sender's address, and SITE_URL is where a mail's links lead.
