# All Beams at Once

A mirror puzzle for several people. One laser pulse has to be split and delayed so that its pieces reach a target together, with equal strength.

A setter builds a bench in the workshop, solves it, and publishes it for an hour to a month. Players place the supplied mirrors, splitters and delay blocks, and fire. Each shot is drawn piece by piece, and can be replayed a tick at a time. When the puzzle closes, its solvers are ranked by shots and then by parts, and the layouts are revealed. Anyone can copy a puzzle to their workshop, and set a twist on it. Staff can join puzzles into a season, which has one table and a champion. Three lessons teach the game. NOTES.md has the rules.

    stet run --watch    # serves it at http://127.0.0.1:8081, with no settings or data
    stet test           # runs the tests; --scripts also tries the built server
    stet prove          # proves the claims

Create an account with the code that `stet run` prints in place of mailing it. You need Node 22.15 or later, and for some tests Chromium and Python 3.

## Running a contest
- **Only shots fired at the puzzle count.** A player can try layouts on paper, in a second account or on a copy in their own workshop, and then solve the puzzle in one shot. "Copy to my workshop" gives them an open puzzle's bench, but not its setter's layout.
- **A published copy is a separate puzzle.** When either closes, its layouts are revealed, and they may solve the other too. Taking one down leaves the other up.
- **Nobody can join or be invited under a name that another account has,** ignoring spaces and the case of A to Z. Look-alike letters count as different, such as a Cyrillic А and a Latin A. So do É and é, and names that differ by an invisible character. Accounts that already shared a name keep it, and every admin that the settings add is called Admin.
- **Staff can take a puzzle down** from its page, and that can't be undone.
- **Staff start a season from "Seasons",** and make an open puzzle its next round from that puzzle's page. A round can't be closed early or removed. Taking one down is the only way to stop it counting, and that can change a finished season's champion.

## What's proved, and what's tested
| Proved | Where the proof stops, and what's only tested |
|-|-|
| Energy delivered, lost and still circling adds up to exactly one pulse. None is negative, and each piece is counted under the heading for its fate. | Writing those amounts as fractions is tested. |
| For any layout that a bench allows, each piece has the route, ticks, strength and fate that share/laws.stet prescribes. Every splitter halves it exactly, no piece is listed twice, and tracing always ends. | That those laws are the right ones is tested against a separate plain model, on 70,000 benches of every size, aim and delay. How long tracing takes is only tried, on the worst known tangle. |
| A layout solves a bench just when it keeps to the supply and the free squares, enough pieces arrive, all on one tick and equally strong, and none is circling. | Which fault is reported for a shot that fails is tested. |
| Nothing the server does can publish a bench that its setter's layout doesn't solve, change a published bench, or change someone else's draft. A setter's solved draft is published when they ask, with the title, note, bench and layout that the call names, and for its term. The one exception is a setter who has 100 recent puzzles, for whom nothing can publish another. | That the page sends what it shows is tested, as is each of the five terms. So is counting a setter's recent puzzles. |
| Nothing the server does gives anyone more than 50 drafts. Anyone with fewer can copy any puzzle that hasn't been taken down, and no other. That adds one draft of theirs, with exactly the puzzle's title, note and bench. It has the setter's layout if that's their own or the puzzle has closed, and otherwise no parts. Copying, saving and deleting a draft change nothing but drafts. Publishing one changes no earlier puzzle or its setter's layout, and no shot, score, round or season. | That the page opens the copy, and says when it has no layout, is tested. So are the refusals' words, that a published copy has no shots and isn't a round, and that a repeated request makes one draft. |
| A list of open or closed puzzles has at most twelve, and none that's been taken down. | That its pages are full and reach every other puzzle, in order, is tested. A ranking isn't limited, and is sent whole. |
| A puzzle opens for one of the five terms. Nothing the server does can extend or reopen it, or close it early for anyone but its setter, who can unless it's a round or has been taken down. | That the server wakes to close a puzzle on time is tested, for each term, and after a restart for an hour's. |
| A saved shot is its player's own, in time, within the supply, counted once and never changed. Setters and solvers can't fire. A shot at a puzzle that hasn't been taken down is accepted just when it's also not empty, not a repeat and within the player's 200, and it's saved as it was sent. While a puzzle is open, the standing that a player is sent invites a shot just when they may fire one. | That the page follows that standing is tested. That a shot is saved only once if the network repeats it or the server crashes is tested. |
| Unless it's been taken down, a closed puzzle's results list everyone who fired, once, with their saved count of shots and their last layout. Solvers come first, in order, each placed at one more than the number who beat them. | The counts of players and solvers on a puzzle's tile are tested. |
| Nothing the server does lets anyone but staff and admins take a puzzle down, puts one back, or saves a shot at one that's down. Staff can take down any puzzle. From then on, the calls for its page, its results and a player's shots are refused, and no query can read its layouts. | A new query could still read its title or bench, if it didn't ask src/access.stet. Drafts that were copied from it earlier stay with their owners. The refusal's words are tested, as is that the puzzle still counts toward its setter's 100. |
| Nothing the server does lets anyone but staff and admins change a season or add a round, or starts a season while one is running. Nor can it finish one while a round that's still up is open, reopen or remove one, or change how many rounds count. Staff can start or finish one whenever those rules allow. | Retitling is tested, as are which season "Seasons" shows and the list of finished ones. |
| A puzzle becomes a round only while it's open, in time and not taken down, and its season is running. It gets the next number, up to 30, is never removed or renumbered, and never closes early. Staff can add any such puzzle that isn't yet a round, and adding a round again changes nothing. | Counting a season's rounds is tested, as are the refusals' words and who is offered each button. |
| A season's table is made from the rankings of just its closed rounds that haven't been taken down, with the places that each round's own results give. Each account that fired at one has one row, with the right cell for each, and its count of first places. As many of its scores count as may, none is dropped for a worse or a later equal one, and its total is their sum. Rows are in order, each placed at one more than the number who beat it. Champions are just those in first place with a point, once the season has finished. Its list of rounds has all that haven't been taken down, and no others. | That the page puts each cell under its round is tested. So are the points in a round's ranking, the order of those who tie, and each listed round's title, deadline and badge. A table isn't limited. It's worked out for each request, and sent whole. |
| Nothing the server does gives an account a new name that another has, or "Admin", unless an admin gives that one to themselves, as the settings do. The function that names those who join or are invited refuses no other name. | Which names count as the same is tested, and so is that withdrawing an invitation frees its name. |
| Queries can read a saved layout only through functions that give it to its owner, or to anyone once its puzzle has closed. No reply or refusal about drafts, puzzles, shots, results or seasons depends on someone else's draft, or on their layout for an open puzzle. Saving, publishing or firing a layout leaves no trace of it in any other row of the app's tables, apart from the shot's count and whether it solved the bench. | src/privacy.stet names each call that it covers, and says nothing of timing, the log or a job that a call might queue. The account routes and any new call are only tested, by comparing outsiders' replies in two worlds that differ in a solution, a miss or a draft. That the next person at a browser doesn't see unfired parts is tested. |

- **The proofs are about calls that return.** None rules out a panic, which ends just that request and saves nothing.
- **They trust Stet's store and its sign-in.** The rules for saved data are proved of every change, and checked again as each is saved. Nothing checks rows that another release saved.
- **Only checked at run time,** as each change is saved: that only staff can set someone else's name. A bench's limits are checked as it arrives, and so are a season's title and its number of best rounds.
- **What the page shows is only tested,** by scenes that read back its beams, tables and totals. So are accounts and roles, and what the dialog for publishing says of the supply.
- **Saving a draft is only tested.** src/saving.tests draws runs of edits, outages and changes from another device, and checks that the workshop says truly what's saved and loses nothing unasked. It also draws runs in which one tab hurries over a bad connection, and checks that it's never told of a change elsewhere, and can delete or publish. Those don't reload the page, which then counts as another tab.

## Where things are
- share/ has the bench and its optics, which the server and the page both use. Start at light.stet and outcome.stet. laws.stet says what the light has to do.
- src/ is the server. state.stet has the saved data, rules.stet what every change has to keep, and access.stet who may see and do what. privacy.stet proves that layouts stay hidden, and names.stet keeps people's names apart. seasons.stet runs a season, scoring.stet works out its table, and standings.stet sends it.
- share/proofs/ and src/proofs/ have lemmas, and proofs/ has what `stet prove` saves.
- site/ is the page, which starts in site/src/app.stet.
- test/largest.py fires 200 of the worst known tangle at the built server, and checks that loading a page doesn't make it follow them again. Then it makes that puzzle the first of a season's 30 rounds, and takes it down. It also fills a workshop with copies of the fullest bench.
- slow/season.py has 200 players fire at all 30 rounds on the built server, and checks the table. It waits an hour for their deadlines, so run it by hand.

The page uses Stet's look, data table, undo, dialogs, toasts, tabs, tooltips and shortcuts. It leaves out extra/sortable, which orders lists where parts go on fixed squares. It leaves out extra/zoomable, whose drags and double clicks already mean moving and turning a part, and extra/panes, since a bench's size follows from its shape.

Anyone can join, unless share/joining.stet says otherwise. Staff can invite members and disable them. Admins give roles, and can demote or disable each other.

## Putting it online
Stet's pages are experimental, and `stet doc KNOWN.pages` lists their known bugs.

For a hosting service, run `stet release --verify --target x86_64-linux-gnu` and then `stet deploy docker`, which adds a Dockerfile and out/backup. Ship everything in out/, and give it these settings. `stet doc DEPLOY BACKUPS` has the rest.
- HOST=0.0.0.0 serves other machines, and PORT is 8080 by default. HOSTS lists the names that people call it by, separated by commas, such as notes.example.com or a router's nas.lan or nas.fritz.box. The server refuses any other, apart from an address or a local name such as localhost.
- STET_BEHIND_PROXY=https says that a proxy in front of it handles TLS. With no proxy, as on a local network, set it to `none`. Passwords and cookies then travel unencrypted.
- DATA is the folder that it saves in, which has to be on a disk that lasts. After the first start, set DATA_THERE=1, so that it won't start empty if that disk is missing. Back it up with `out/backup --from FOLDER --to NEW_FOLDER`, and never with cp.
- ADMIN_EMAIL and ADMIN_PASSWORD add an admin. Use an address that's yours, since its mail can reset the password. If no admin can sign in, a new address adds another.
- SMTP is the mail relay's HOST:PORT, and SMTP_LOGIN is user:password@HOST if it needs a login. MAIL_FROM is the sender's address, and SITE_URL is where a mail's links lead.

Once a puzzle has been taken down, a release from before that feature refuses to start on the data. Forcing it to would put the puzzle back. A release from before seasons refuses once a season has been started.

The log's `render:` lines about `drawn_queries` are expected, since screens that show a layout or a season are left for the browser to draw.
