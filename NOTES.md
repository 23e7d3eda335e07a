# Notes

## Open questions
None.

## Rules that must always hold
### The light
1. Energy delivered, lost and still circling adds up to exactly the original pulse.
2. A shot solves a bench just when at least as many pieces as the setter asked for reach the target, all on the same tick and equally strong, and none is caught in a loop. It may lose other light.

### Drafts
3. Only its setter can see, change, delete or publish a draft.
4. Nobody gets more than 50 drafts. A new draft, a copy and kept work are all refused in the same words, and the person stays where they were, with their work.
5. Whatever is done to a draft elsewhere, its setter's work is dropped or overwritten only if they choose. They're told that it changed elsewhere only when it did, and a reloaded page counts as another tab.

### Puzzles
6. A bench is published only if its setter's own layout solves it, with the parts that players will get.
7. A published bench and its setter's layout never change, and are never removed.
8. A puzzle closes when its time is up, or earlier if it isn't a round and its setter closes it. It's never extended, and never opens again.
9. Nobody copies an open round, or someone else's open puzzle. That goes for solvers, staff and admins too.
10. A copy starts with exactly its puzzle's title, note, bench and setter's layout, and has no tie to it. Nothing that's done to either one changes the other, or its ranking.
11. Only staff and admins take a puzzle down, and from then on nobody can open it or fire at it. Nobody is sent its title, note, bench, ranking or layouts again, and it's never put back. That doesn't reach copies already made, or puzzles published from them.

### Playing
12. Nobody fires a shot with more parts than were supplied, or with a part off the bench or on a square that's taken.
13. Nobody fires at their own puzzle, at one that they've solved, or at one whose time is up.
14. Every shot counts once, against the person who fired it, and can't be changed or taken back.
15. Nobody sees another person's layout, or how many parts it has, until the puzzle closes. That goes for the setter, staff and admins too.
16. Solvers are ranked by fewest shots, and then by fewest parts. Those who tie on both share a place.

### Seasons
17. A season's totals and places follow exactly from the rankings of its closed rounds that haven't been taken down, and from nothing else.
18. A puzzle becomes a round only while it's open and the season is running.
19. Only staff and admins start, retitle or finish a season, or add a round.
20. One season runs at a time. It isn't finished while a round is open, unless that round has been taken down, and it never runs again.
21. The number of rounds that count never changes. A season has up to 30 rounds, numbered from 1 as they're added, and none is removed or renumbered.

### Names and titles
22. Nobody who joins or is invited gets the name "Admin", or one that another account has, even a disabled or invited one. Two names are the same if they match when white space of any kind and the case of A to Z are ignored.
23. No name or title changes how the app's own words and figures read. Each is shown without the invisible characters that force a direction, such as U+202E, and one in Hebrew or Arabic runs from right to left by itself.

### Who may see and do what
| Person | Sees | Does |
|-|-|-|
| A visitor | The sign-in page | Joins or signs in |
| A member | Every published bench that hasn't been taken down, how many have tried and solved it, and their own drafts and shots. Once a puzzle closes, its ranking, each player's last layout and the setter's. Every season, with its rounds and table | Sets puzzles, plays other people's, and copies those that rule 9 allows |
| Staff and admins | The same, and the list of accounts | The same, run seasons, take puzzles down, and invite or disable people. Admins give roles |

## Other rules
### The light
- A bench is 4 to 12 squares each way. Its setter supplies up to 12 mirrors, 5 splitters and 8 delay blocks, and asks for 2 to 8 pieces at the target.
- Light crosses one square each tick. Mirrors and splitters work on both faces. A splitter passes half and reflects half. A delay block holds light for 1 to 6 extra ticks, as the setter chooses for the whole bench.
- The target takes light from any side. Light is lost at an obstacle, at the laser, or one square past the edge.
- A piece is caught in a loop when it's about to leave a part in a direction in which it has left that part before. It's followed no further, and its energy counts as still circling.
- Two pieces on the same path don't merge or interfere. Each counts at the target.
- The target glows only for a shot that solves the bench, once its pieces have arrived.

### The workshop
- A draft is called saved, and can be published, only while the server has the title, note and bench that are shown.
- Unsaved work includes a save that was never confirmed, and a title or note that isn't valid. A tab that's only behind another device has none. A setter is asked before they leave any.
- A setter who comes back to a draft while its saves are still on their way sees "Saving your last changes…" until those have ended.
- If another tab or device changes a draft, the workshop says so, and neither saves nor deletes it until the setter chooses a version. That holds even if the change only undid a save whose reply was lost, but a tab that knows what it saved ignores changes that came back to just that.
- If a draft is published or deleted elsewhere, a tab with unsaved work keeps showing it, and says "This draft has been published or deleted elsewhere." It offers "Discard", and "Keep as a new draft" once the title and note are valid. Any other tab says that there's no such draft.
- "Copy to my workshop" makes a new draft each time, and opens it. Where rule 9 forbids a copy, the button isn't offered, and the refusal is "This puzzle can be copied once it has closed."
- The dialog for publishing names each kind of part that the setter's layout uses with none to spare. It says that players can see the supply, and suggests spares of just those kinds that aren't yet at their limit. The setter may publish anyway.
- A puzzle stays open for an hour, a day, three days, a week or a month of 30 days.
- A setter who has 100 puzzles that are open or closed in the last 24 hours can't publish another. One that's taken down counts until a day after its closing time.

### Playing
- Puzzles are listed twelve at a time: open ones by which closes soonest, and closed ones by which closed last.
- A player has up to 200 shots at a puzzle. A layout that's empty or that they've already fired is refused, and a refused shot isn't counted. After 200 misses the page says so and offers no shot, and they can still replay theirs.
- Two layouts are the same if they have the same parts on the same squares, with each mirror and splitter slanted alike. The order in which the parts were placed doesn't matter, and nor does a delay block's slant.
- Every part on the bench counts as used, even one that no light touches.
- Parts that a player hasn't fired stay in their browser until they sign out, or someone else signs in there, who never sees them. All of that browser's tabs show the same ones, and Undo can take back another tab's change.
- Anyone can practice on a closed puzzle, where nothing is counted or saved. Its players still have their own shots there.

### Accounts and names
- Someone who is joining is told that their name is taken once they've entered their mailed code, and can finish with another name and the same code.
- Someone can be invited again under their own name. Withdrawing an invitation frees its name.
- A name or a title is saved as it was typed, except that retitling a season drops the characters that force a direction.
- After a password reset, "Sign in with it" shows the form for signing in. Whoever was signed in on that browser stays so until someone else signs in.

### Taking a puzzle down
- Staff and admins can take down any published puzzle, open or closed, even their own, and are asked to confirm.
- A puzzle that's taken down is in neither list, and takes up no place on their pages. Its page says only "This puzzle has been taken down.", and a shot, a copy or an early closing is refused with those words. Nothing is deleted.
- A round that's taken down leaves its season's list and table, as if nobody had played it. It still uses its number and one of the 30.

### Running a season
- A season has a title of up to 60 characters, and counts each player's best 1 to 30 rounds. Two seasons may have the same title, and a finished one can still be retitled.
- Finishing a season and adding a round both ask first. Each applies to the season that the question named, even if another has started since. Finishing a season again changes nothing.
- "Add to the season" is offered to staff and admins on an open puzzle that isn't a round, while a season is running. Shots already fired count.
- Adding one of the running season's rounds again changes nothing, even once it has closed or the season has 30.
- A round's setter isn't offered early closing, and is refused with "A season's round runs to its deadline."
- A round's tile and page give its number and season, and its page links there.
- "Seasons" shows the running season, or else the latest, and lists the finished ones twelve at a time, newest first.
- A season's open rounds are above its table, with the soonest deadline first, and the lower number on a tie. Each shows its deadline, and whether the reader has solved it. Closed rounds are below the table, by number.

### Points and the table
- A round scores once it closes. Places 1 to 7 earn 10, 8, 6, 5, 4, 3 and 2 points, any other solver earns 1, and everyone else nothing. Those who share a place each get its points in full. A round's ranking shows the points.
- A player's total is the sum of their best rounds, up to the season's number. Among equal scores, the lower-numbered round counts first. A 0 for an unsolved round is a score, and a round that they set or didn't fire at isn't.
- The table is ordered by total, and then by first places in all the rounds, counted or not. Those who tie on both share a place, and are listed by name. The next places are skipped.
- Each account that fired at a closed round has a row, even if it's been disabled or shares its name. Setting a round doesn't give anyone a row.
- A row has a cell for each closed round: the points, 0 for unsolved, a dash for no shot, or "Set". Scores that don't count are struck through.
- The table and the lists of rounds follow changes without a reload. A player's own row stands out, and "Find my row" goes to it. Place, name and total stay in view while the rounds scroll sideways.
- A finished season names everyone in first place as champion, unless nobody has a point.
