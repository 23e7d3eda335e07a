# All Beams at Once

A mirror puzzle for several people. One laser pulse has to be split and delayed so that its pieces reach a target together, with equal strength.

A setter builds a bench in the workshop, solves it, and publishes it for an hour to a month. Players place the supplied mirrors, splitters and delay blocks, and fire. Each shot is drawn piece by piece, and can be replayed a tick at a time. When the puzzle closes, its solvers are ranked by shots and then by parts, and the layouts are revealed. Anyone can then copy it to their workshop, and set a twist on it. Staff can join puzzles into a season, which has one table and a champion. Three lessons teach the game. NOTES.md has the rules.

    stet run --watch    # serves it at http://127.0.0.1:8081, with no settings or data
    stet test           # runs the tests; --scripts also tries the built server
    stet prove          # proves the claims

Create an account with the code that `stet run` prints in place of mailing it. You need Node 22.15 or later, and for some tests Chromium and Python 3.

## Running a contest
- **Only shots fired at the puzzle count.** A player can try layouts on paper or in a second account, and then solve the puzzle in one shot.
- **Until a puzzle closes, only its setter can copy it, and not if it's a round.** But copies already made stay. An earlier copy, or a bench rebuilt by hand, can still be used to try layouts for free, or be published and closed early to show everyone a solution.
- **A published copy is a separate puzzle.** When either closes, its layouts are revealed, and they may solve the other too. So a round may be a copy whose answer is already public, and nothing warns the staff who add it. Taking a puzzle down doesn't reach its copies.
- **Nobody can join or be invited under a name that another account has,** ignoring spaces and the case of A to Z. Look-alike letters count as different, such as a Cyrillic А and a Latin A. So do É and é, and names that differ by an invisible character. Accounts that already shared a name keep it, and every admin that the settings add is called Admin.
- **Staff can take a puzzle down** from its page, and that can't be undone.
- **Staff start a season from "Seasons",** and make an open puzzle its next round from that puzzle's page. A round can't be closed early or removed. Taking one down is the only way to stop it counting, and that can change a finished season's champion.
- **Staff who play can swing a season,** by adding a round that they've already solved, or taking down one in which a rival did well.

## What's proved, and what's tested
The proofs cover the light and the server. These limits apply to all of them:
- **The page is only tested.** Its tests read back the beams, tables and totals that it shows, and check what it sends and which buttons it offers.
- **Also only tested** are joining, signing in and giving roles, the words of each refusal, and that a shot or a copy is saved once if the network repeats it or the server crashes.
- **No proof rules out a panic,** which ends just that request and saves nothing.
- **They trust Stet's store and its sign-in.** The rules for saved data are also checked as each change is saved. Nothing checks what another release saved.

### The light
| Proved | Only tested |
|-|-|
| Energy delivered, lost and still circling adds up to exactly one pulse. No amount is negative, and each piece counts under the right one. | Writing the amounts as fractions. |
| On any allowed layout, each piece's route, timing, strength and fate follow the laws in share/laws.stet. A splitter halves it exactly, no piece is listed twice, and every shot comes to an end. | That those are the right laws, against a separate model on 70,000 benches. How long a shot takes, on the worst known tangle. |
| A layout solves a bench just when it keeps to the supply and the free squares, enough pieces arrive, all on one tick and equally strong, and none is circling. | Which fault is reported for a miss. |

### Setting and copying
| Proved | Only tested |
|-|-|
| Only its setter can change a draft, and nobody gets more than 50. | That the workshop saves it, as described below. |
| A request to save or delete a draft is accepted just when it names the version that the server has. A save is stored as it was sent. | That a tab names only versions of its own, or one that the setter chose. |
| Anyone with fewer than 50 drafts can keep their work as a new one, which is stored as it was sent. | That a tab offers to when its draft has gone, and sends what it shows. |
| A bench is published only if its setter's layout solves it, and never changes afterwards. | |
| A solved draft is published when its setter asks, just as they saw it and for the time that they chose. It's refused only if it has since changed or gone, or they have 100 recent puzzles. Nobody with that many can publish. | Counting their recent puzzles. |
| Nobody can copy an open round, someone else's open puzzle or one that's been taken down. Anyone with fewer than 50 drafts can copy any other. They get one new draft, with exactly its title, note, bench and setter's layout. | That a published copy has no shots and isn't a round. |
| Copying a puzzle, or editing, deleting or publishing a draft, changes no earlier puzzle, and no shot, score, round or season. | |

The workshop is tested with random runs of edits, outages and changes from a second device. They check that it says truly what's saved, loses nothing unasked, and reports a change elsewhere only when there was one. The second device adds a part, retitles the draft, puts back an earlier version, publishes it or deletes it. In those runs the page is never reloaded. Unsaved work is only in its tab, so it goes if the browser closes or crashes.

### Playing
| Proved | Only tested |
|-|-|
| A puzzle opens for one of the five lengths of time, and is never extended or reopened. Only its setter can close it early, and they can unless it's a round or has been taken down. | That the server closes it on time, even after a restart. |
| A shot is accepted just when three things hold. The puzzle is open, before its deadline and not taken down. The player didn't set it, hasn't solved it and has fired fewer than 200. The layout fits, isn't empty and is new for them. | |
| While a puzzle is open, the server tells each person truly whether they may fire. | |
| A shot is saved as it was sent, counts once against its player, and never changes. | The counts of players and solvers shown for a puzzle. |
| A closed puzzle's ranking lists everyone who fired, once, with their number of shots and their last layout. Solvers come first, by fewest shots and then fewest parts, and those who tie share a place. | |
| A page of open or closed puzzles has at most twelve. | That the pages are full, in order, and leave no puzzle out. |

### Private layouts
| Proved | Only tested |
|-|-|
| A saved layout can be read only by its owner until its puzzle closes. | That unfired parts are the same in each tab, last until their player signs out, and aren't seen by the next person at the browser. The compiler checks that only "Sign out" signs anyone out. |
| Nothing that you're told about drafts, puzzles, shots, rankings or seasons depends on someone else's draft, or on their layout for an open puzzle. Their layout leaves no other trace in the app's tables, apart from their count of shots and whether they solved it. | The same for the calls about accounts, and for any new call that src/privacy.stet doesn't name. |

These proofs say nothing of timing, the server's log or background jobs. Nor do they cover what a setter chooses to publish. A supply with no spares gives away how many parts they used, and a copy that closes first reveals layouts that may solve its original.

### Seasons
| Proved | Only tested |
|-|-|
| Only staff and admins can change a season or add a round. One season runs at a time, and none is reopened or removed. The number of rounds that count never changes. | Retitling, which season "Seasons" shows, and the list of finished ones. |
| Staff can start a season whenever none is running. They can finish it just when each of its rounds has closed or been taken down. | |
| Staff can make a puzzle a round just when it's open, not taken down and not yet a round, and the season is running and has fewer than 30. Adding it again changes nothing. | Counting a season's rounds. |
| A round gets the next number, is never removed or renumbered, and never closes early. A season lists all of its rounds that haven't been taken down. | Each listed round's title, deadline and badge. |
| The table comes only from the rankings of closed rounds that haven't been taken down. Everyone who fired at one has one row, with the right points for each round and their count of first places. | The points shown in a round's own ranking. |
| A total is the sum of the player's best rounds, up to the season's number. Of equal scores, the earlier counts first. Rows go by total and then by first places, and those who tie share a place. | The order of names within a tie. |
| Once a season has finished, its champions are those in first place who have a point. | |

Rankings and tables have no size limit, and are worked out and sent whole for each request.

### Taking down, and names
| Proved | Only tested |
|-|-|
| Only staff and admins can take a puzzle down, and they can take down any. It's never put back, and takes no more shots. | That it still counts toward its setter's 100. |
| From then on it's in no list, and requests for its page, its ranking, a player's shots or a copy are refused. | |
| Nobody is given a name that another account has, apart from "Admin", which only an admin can take. The check for a taken name refuses no other. | Which names count as the same, and that withdrawing an invitation frees its name. |

That no name or title reverses the app's words is only tested, on a tour of the screens and questions that show one. Stet's own notices, which may quote what the reader has just typed, aren't covered.

The proof about taking down covers today's calls. A new one could still send the puzzle's title or bench, or someone's own layout for it. Copies made earlier stay with their owners.

A few rules aren't proved, but are checked on every call: that only staff can set someone else's name, and the limits on a bench, a title, a note and a season's number of best rounds.

## Where things are
- share/ has the bench and its optics, which the server and the page both use. Start at light.stet and outcome.stet. laws.stet says what the light has to do. direction.stet makes a name or a title safe to put in a sentence.
- src/ is the server. state.stet has the saved data, rules.stet what every change has to keep, and access.stet who may see and do what. privacy.stet proves that layouts stay hidden, and names.stet keeps people's names apart. seasons.stet runs a season, scoring.stet works out its table, and standings.stet sends it.
- share/proofs/ and src/proofs/ have lemmas, and proofs/ has what `stet prove` saves.
- site/ is the page, which starts in site/src/app.stet.
- test/largest.py fires 200 of the worst known tangle at the built server, and checks that loading a page doesn't make it follow them again. Then it makes that puzzle the first of a season's 30 rounds, and takes it down. It also fills a workshop with copies of the fullest bench.
- slow/season.py has 200 players fire at all 30 rounds on the built server, and checks the table. It waits an hour for their deadlines, so run it by hand.

The page uses Stet's look, data table, undo, dialogs, toasts, tabs, tooltips and shortcuts. It leaves out extra/sortable, which orders lists where parts go on fixed squares. It leaves out extra/zoomable, whose drags and double clicks already mean moving and turning a part, and extra/panes, since a bench's size follows from its shape.

Anyone can join, unless share/joining.stet says otherwise. Staff can invite members and disable them. Admins give roles, and can demote or disable each other.

## Putting it online
Stet's pages are experimental, and `stet doc KNOWN.pages` lists their known bugs.

For a hosting service, run `stet release --verify --target x86_64-linux-gnu` and then `stet deploy docker`, which adds a Dockerfile and out/backup. Ship everything in out/, and give it these settings. `stet doc DEPLOY BACKUPS` has the rest.
- HOST=0.0.0.0 serves other machines, and PORT is 8080 by default. HOSTS lists the names that people call it by, separated by commas, such as notes.example.com or a router's nas.lan or nas.fritz.box. The server refuses any other, apart from an address or a local name such as localhost.
- STET_BEHIND_PROXY=https says that a proxy in front of it handles TLS. With no proxy, as on a local network, set it to `none`. Passwords and cookies then travel unencrypted.
- DATA is the folder that it saves in, which has to be on a disk that lasts. After the first start, set DATA_THERE=1, so that it won't start empty if that disk is missing. Back it up with `out/backup --from FOLDER --to NEW_FOLDER`, and never with cp.
- ADMIN_EMAIL and ADMIN_PASSWORD add an admin. Use an address that's yours, since its mail can reset the password. If no admin can sign in, a new address adds another.
- SMTP is the mail relay's HOST:PORT, and SMTP_LOGIN is user:password@HOST if it needs a login. MAIL_FROM is the sender's address, and SITE_URL is where a mail's links lead.

Once a puzzle has been taken down, a release from before that feature refuses to start on the data. Forcing it to would put the puzzle back. A release from before seasons refuses once a season has been started, and one from before `Draft.stamp` once a draft has been saved.

The log's `render:` lines about `drawn_queries` are expected, since screens that show a layout or a season are left for the browser to draw.
