# All Beams at Once

All Beams at Once is a web app in which people set mirror puzzles for each other, and compete to solve them. One laser pulse has to be split and delayed so that its pieces reach a target together, with equal strength.

A setter builds a bench, solves it, and publishes it for an hour to a month. Players place the supplied mirrors, splitters and delay blocks, and fire. When the puzzle closes, its solvers are ranked by fewest shots and then by fewest parts, and the layouts are revealed. Staff can join puzzles into a season, which has one table and a champion. The app's "Learn" page teaches the game in three lessons, and NOTES.md has the full rules.

## Try it
You need Stet, and Node 22.15 or later. Start the server from this folder, with two settings that add an admin:

    ADMIN_EMAIL=admin@example.com ADMIN_PASSWORD=try-all-beams stet run --watch

It saves in data/, and prints each mail in place of sending it. When it says to, open http://127.0.0.1:8081.

1. **Set a puzzle.** Sign in with that address and password, and go to "Workshop". Enter the title "First light", and press "Start building". The laser is on A4, and the target is on H4.
2. **Solve it.** One click places a part, and a second turns it. Pick "Splitter", and click F4 twice. Pick "Mirror", click F5 twice, and click H5 once. The two pieces now arrive on ticks 7 and 9, so pick "Delay" and click G4. The page says "2 pieces arrived on tick 9, each with 1/2 of the pulse."
3. **Publish it.** Press "Publish", and then "Publish now".
4. **Join as a player,** since nobody can play their own puzzle. Open the same address in a private window, and press "Create an account". Enter bo@example.com, the name Bo and the same password, and press "Join". Enter the code that the server prints, and press "Join" again.
5. **Play.** As Bo, open "First light", place the parts as in step 2, and press "Fire shot 1". The page says "Solved in 1 shot, with 4 parts".
6. **See the ranking.** As the admin, press "Close early", and then "Close it". Both windows show Bo in place 1, with 1 shot and 4 parts.

The admin can also try a season. Go to "Seasons", press "Start a season", enter a title and the number of rounds that count, and press "Start". Publish another puzzle, and choose "An hour" under "Open for". On its page, press "Add to the season" and then "Add it". Have Bo solve it. A round can't close early, so Bo's 10 points appear in the table once the hour is up.

## Running a contest
Anyone can join, unless share/joining.stet says otherwise. Staff can invite members and disable them, at "People" on their account's page. Admins give roles there, and can demote or disable each other.

- **Staff run a season** as shown above, and finish it from its page. A round can't be removed. Taking it down is the only way to stop it counting, and that can change a finished season's champion.
- **Staff can take a puzzle down** from its page. That can't be undone, and it doesn't reach the puzzle's copies.
- **Staff who play can swing a season,** by adding a round that they've already solved, or by taking down one in which a rival did well.
- **Only shots fired at the puzzle count.** A player can try layouts on paper, in their own workshop or in a second account, and then solve the puzzle in one shot.
- **A copy can give away an answer.** Anyone can copy a closed puzzle to their workshop, and a setter can copy their open one until it becomes a round. A copy, or a bench rebuilt by hand, can be published as a separate puzzle and closed early, which reveals layouts that may solve the original. So a round may be a copy whose answer is already public, and nothing warns the staff who add it.
- **Two names can look the same.** A taken name is refused, but a Cyrillic А differs from a Latin A, É differs from é, and an invisible character makes a new name. Accounts that already shared a name keep it, and every admin that the settings add is called Admin.

## Limits
- A note's line breaks aren't shown.
- One account's 100 puzzles can bury the list of open ones, and disabling the account leaves them there.
- Parts that a player hasn't fired leave the bench when the puzzle closes, or when they pick an earlier shot.
- Making a bench smaller drops the parts and obstacles that no longer fit, without asking.
- While many people are watching a large season's table, each save is costly for the server. Rankings and tables have no size limit, and are worked out and sent whole for each request.
- A setter's unsaved work is only in its tab, so it's lost if the browser closes or crashes.

## What's proved, and what's only tested
The light and the server's main rules are proved, for every input. The page is only tested.

### Proved
**The light**
- Energy delivered, lost and still circling adds up to exactly one pulse.
- On any allowed layout, each piece's route, timing, strength and fate follow the laws in share/laws.stet, and every shot comes to an end.
- An allowed layout solves a bench just when enough pieces arrive, all on one tick and equally strong, and none is circling.

**Drafts and copies**
- Only its setter can change a draft, and nobody gets more than 50.
- The server accepts a save or a deletion just when it names the version that the server has. A save, or work that's kept as a new draft, is stored as it was sent.
- A bench is published only if its setter's layout solves it. It's published just as they saw it, for the time that they chose, and never changes afterwards. A solved draft is refused only if it has changed or gone, or its setter has 100 recent puzzles.
- Nobody can copy an open round, someone else's open puzzle or one that's been taken down. Anyone with fewer than 50 drafts can copy any other, and gets exactly its title, note, bench and setter's layout.
- Copying a puzzle, or editing, deleting or publishing a draft, changes no earlier puzzle, shot, score or season.

**Playing**
- A puzzle is never extended or reopened. Only its setter can close it early, and not if it's a round.
- A shot is accepted just when the puzzle is open and not taken down, the player may fire, and the layout fits, isn't empty and is new for them. A player may fire unless they set the puzzle, have solved it or have fired 200 shots.
- A shot is saved as it was sent, counts once against its player, and never changes.
- A closed puzzle's ranking lists everyone who fired, once. Solvers come first, by fewest shots and then fewest parts, and those who tie share a place.

**Private layouts**
- Until a puzzle closes, a saved layout can be read only by its owner.
- Nothing that you're told about drafts, puzzles, shots, rankings or seasons depends on someone else's draft, or on their layout for an open puzzle, apart from their count of shots and whether they solved it.

**Seasons**
- Only staff and admins can change a season or add a round. One season runs at a time, none is reopened, and one finishes only when each of its rounds has closed or been taken down.
- Only an open puzzle becomes a round. A season has up to 30, and none is removed or renumbered.
- The table comes only from the rankings of closed rounds that haven't been taken down. Each player's points, best rounds, total and place are as NOTES.md says, and so are the champions.

**Taking down, and names**
- Only staff and admins can take a puzzle down, and it's never put back. It's then in no list, and requests for its page, its ranking, its shots or a copy are refused.
- Nobody is given a name that another account has, apart from "Admin", which only an admin can take.

### Only tested
- **Everything that the page does.** The tests read back its beams, tables and totals. Random runs of edits, outages and a second device check that the workshop says truly what's saved, and loses nothing unasked, though those runs never reload the page. A tour of the screens checks that no name or title reverses the app's words, but it doesn't cover Stet's own notices.
- **That the laws of light are the right ones.** They're compared with a separate model on 70,000 benches.
- **Accounts.** That covers joining, signing in, giving roles, and which names count as the same.
- **Time and failures.** The tests check that a puzzle closes on time, even after a restart, and that a shot or a copy is saved once if the network repeats it or the server crashes.
- **Counts and lists.** These include a setter's recent puzzles, a season's rounds, a puzzle's players and solvers, the order of the lists of puzzles and seasons, and the order of names in a tie.
- **The details of what's shown,** such as the words of each refusal, the fault that's reported for a miss, and each round's title and deadline. Retitling a season is only tested too.

A few rules aren't proved, but are checked on every call. They are that only staff can set someone else's name, and the limits on a bench, a title, a note and a season's number of best rounds.

### What the proofs leave out
- They trust Stet's store and its sign-in, and say nothing of data that another release saved.
- They don't rule out a panic, which ends just that request and saves nothing.
- Those about private layouts and taking down cover today's calls, and not one that's added later.
- They say nothing of what timing, the server's log or its background jobs might reveal. Nor do they cover what a setter chooses to publish, and a supply with no spares gives away how many parts they used.

## Putting it online
The part of Stet that builds web pages is still experimental.

`stet release` proves and tests the app, and builds the server as out/main. For a hosting service, run `stet release --verify --target x86_64-linux-gnu` and then `stet deploy docker`, which adds a Dockerfile and out/backup. `stet help deploy` lists the other targets. Deploying and backing up haven't been tried with this app, since this copy of Stet lacks their tools.

Ship everything in out/, and give the server these settings:
- HOST=0.0.0.0 serves other machines, and PORT is 8080 by default. HOSTS lists the names that people call it by, separated by commas, such as beams.example.com or nas.lan. The server refuses any other, apart from an address or a local name such as localhost.
- STET_BEHIND_PROXY=https says that a proxy in front of it handles TLS. With no proxy, as on a local network, set it to `none`. Passwords and cookies then travel unencrypted.
- DATA is the folder that it saves in, which has to be on a disk that lasts. After the first start, set DATA_THERE=1, so that it won't start empty if that disk is missing. Back it up with `out/backup --from FOLDER --to NEW_FOLDER`, and never with cp.
- ADMIN_EMAIL and ADMIN_PASSWORD add an admin. Use an address that's yours, since its mail can reset the password. If no admin can sign in, a new address adds another.
- SMTP is the mail relay's HOST:PORT, and SMTP_LOGIN is user:password@HOST if it needs a login. MAIL_FROM is the sender's address, and SITE_URL is where a mail's links lead. Without mail, nobody can join.

Make a backup before each upgrade, since an older release may refuse to start on data that a newer one has saved. Don't force it to, as that could put back a puzzle that has been taken down.

The log's `render:` lines about `drawn_queries` are expected, since screens that show a layout or a season are left for the browser to draw.

## Working on it
`stet test` runs the tests, some of which need Chromium, and `stet prove` proves the claims. `stet test --scripts` also tries the built server, with Python 3. AGENTS.md says what to keep in mind as you change the code.

- share/ has the bench and its optics, which the server and the page both use. Start at light.stet and outcome.stet.
- src/ is the server. state.stet has the saved data, rules.stet has what every change has to keep, and access.stet says who may see and do what. privacy.stet proves that layouts stay hidden. seasons.stet runs a season, scoring.stet works out its table, and standings.stet sends it.
- site/ is the page, which starts in site/src/app.stet.
- The scenes in src/*.tests run the real page against the real server, and share the helpers in src/helpers/.
- share/proofs/ and src/proofs/ have lemmas, and proofs/ has what `stet prove` saves.
- test/play.sh opens the built server's first screen in Chromium, which it starts through scripts/chromium.sh.
- test/largest.py tries the largest benches, workshops and seasons on the built server. slow/season.py has 200 players fire at all 30 rounds, and waits an hour for their deadlines, so run it by hand.

The page uses Stet's look, data table, undo, dialogs, toasts, tabs, tooltips and shortcuts. It leaves out extra/sortable, which orders lists, whereas parts go on fixed squares. It leaves out extra/zoomable, whose drags and double clicks already mean moving and turning a part, and extra/panes, since a bench's size follows from its shape.
