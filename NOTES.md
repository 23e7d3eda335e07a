# Notes

## Open questions
The brief leaves these open. Each has the answer that the app gives today.

- **Does a shot solve a bench while a piece is still circling?** No. A loop leaks light on every lap, and that light could reach the target late.
- **May a solution lose light?** Yes. Three equal pieces can't be made by halving without throwing some away.
- **Which counts first in the ranking, shots or parts?** Shots. So another shot could never improve a solver's place, and their first solution is final.
- **Do two pieces on the same path merge or interfere?** No. They stay two pieces, and each counts at the target.
- **May a setter close a puzzle early?** Yes, though it cuts short anyone who is still playing. They can't extend it.
- **What stops a player from trying layouts elsewhere?** Nothing. They can work a shot out on paper, in a second account, or on a copy in their own workshop. Only shots fired at the puzzle count.
- **Should staff be able to take down a published puzzle?** They can't today. They can disable its setter's account, but its puzzles stay, and one setter's can fill eight pages of the list.
- **How much may one setter publish?** Up to 100 puzzles that are open or closed in the last day. Puzzles and shots are never removed, so many accounts together could still fill the server. Joining by invitation alone would stop that.
- **May the supply give away how many parts the setter used?** It can. A setter who runs out of a part is supplied one more, so unless they add spares, players see their exact count of it. The workshop could add a spare itself, or warn them.
- **May two people have the same name?** Yes, so a ranking or a byline can't tell them apart, and anyone can call themselves Admin.

## Rules that must always hold
### The light
1. Energy delivered, lost and still circling adds up to exactly the original pulse.
2. A shot solves a bench just when at least as many pieces as the setter asked for reach the target, all on the same tick and equally strong, and none is caught in a loop.

### Setting
3. A bench is published only if its setter's own layout solves it, with the parts that players will get.
4. Only its setter can see, change, delete or publish a draft.
5. A published bench and its setter's layout never change, and are never removed.
6. A puzzle closes when its time is up, or earlier if its setter closes it. It never opens again.

### Playing
7. Nobody fires a shot with more parts than were supplied, or with a part off the bench or on a square that's taken.
8. Nobody fires at their own puzzle, at one that they've solved, or at one whose time is up.
9. Every shot counts once, against the person who fired it, and can't be changed or taken back.
10. Nobody sees another person's layout, or how many parts it has, until the puzzle closes. That goes for the setter, staff and admins too.
11. Solvers are ranked by fewest shots, and then by fewest parts. Those who tie on both share a place.

### Who may see and do what
| Person | Sees | Does |
|-|-|-|
| A visitor | The sign-in page | Joins or signs in |
| A member | Every published bench, how many have tried and solved it, and their own drafts and shots. Once a puzzle closes, its ranking, each player's last layout and the setter's | Sets puzzles, and plays other people's |
| Staff and admins | The same, and the list of accounts | The same, and invite or disable people. Admins give roles |

## Other rules
- A bench is 4 to 12 squares each way. Its setter supplies up to 12 mirrors, 5 splitters and 8 delay blocks, and asks for 2 to 8 pieces at the target.
- Light crosses one square each tick. Mirrors and splitters work on both faces. A splitter passes half and reflects half. A delay block holds light for 1 to 6 extra ticks, as the setter chooses for the whole bench.
- The target takes light from any side. Light is lost at an obstacle, at the laser, or one square past the edge.
- A piece is caught in a loop when it's about to leave a part in a direction in which it has left that part before. It's followed no further, and its energy counts as still circling.
- Every part on the bench counts as used, even one that no light touches.
- A puzzle stays open for an hour, a day, three days, a week or a month of 30 days.
- A setter keeps up to 50 drafts. One who has 100 puzzles that are open or closed in the last 24 hours can't publish another.
- A draft is called saved, and can be published, only while the server has the title, note and bench that are shown. Its setter is asked before they leave one that isn't saved.
- If another tab or device changes a draft, the workshop says so, and the setter chooses which version to keep.
- Puzzles are listed twelve at a time: open ones by which closes soonest, and closed ones by which closed last.
- A player has up to 200 shots at a puzzle. A layout that's empty or that they've already fired is refused, and a refused shot isn't counted.
- Two layouts are the same if they have the same parts on the same squares, with each mirror and splitter slanted alike. The order in which the parts were placed doesn't matter, and nor does a delay block's slant.
- Parts that a player hasn't fired stay on their device until they sign out, and nobody else who signs in there sees them.
- Anyone can practice on a closed puzzle, where nothing is counted or saved. Its players still have their own shots there.
