# Reviews

## 2027-01-09, of 8331a91
I found two small bugs. Both lose changes to a draft that's open on two devices. I found none in the light, the rankings, the season's table or who may see what.

### Bugs
Both were seen in scenes, which run the real page and server. Each starts with Ann's solved draft "Detour" (`drafted(ann, detour)`) open on a laptop and a phone.

**1. Unsaved work on a bench is thrown away, unasked, when another device publishes or deletes the draft.**
- Input: the laptop goes offline. Ann places mirrors on A4, B4 and C4 there, and writes a note. Three minutes later the phone publishes the draft, or deletes it. The laptop comes back online.
- Right answer: her work stays on the laptop until she chooses to give it up. NOTES.md says that a setter is asked before they leave a draft that isn't saved, and chooses which version to keep when another device changes it.
- What it did: the editor was replaced by "You have no such draft. It may have been published or deleted.", with no question. A notice quoted the note, but the mirrors were gone, and nothing said so.
- It needs no outage. Let the phone place a mirror on E4, and the laptop then place its three, so that it offers "Save this version". When the phone publishes, the offer and the three mirrors vanish.

**2. After a save whose reply was lost, a tab overwrites another device's change if that change restored the earlier version.**
- Input: the laptop loses every reply to its saves (`:lost_reply(1000), only: "drafts/save"`). Ann places a mirror on A4, which the server saves. After 50 seconds the network recovers. On the phone she presses "Load the saved version" and erases A4, which is saved too. On the laptop she places a mirror on C4.
- Right answer: the laptop says that the draft changed on another device, and saves nothing until she chooses a version (NOTES.md, "If another tab or device changes a draft").
- What it did: the laptop said only "This may or may not have been saved.", and after the click "Draft saved." The saved draft had both A4 and C4, so the phone's change was undone. Only the phone was told of a conflict.

### For the owner to decide
README.md or NOTES.md names the first four as gaps. I tried each, and each could hurt someone.
- **A copy can reveal a round's solution before its deadline.** A round's setter copied it, published the copy and closed that early. Bo read the layout there, and solved the open round in one shot. A player can also publish a copy, and close it to see the layouts of whoever fired at it, while the round is still open.
- **A closed puzzle can come back as a round, with its answer already public.** Bo copied Ann's closed round and published it unchanged. Staff added it to the season with no warning, and Ann won 10 points with her own layout.
- **A takedown can be undone by anyone who has a copy.** Ann copied her puzzle, staff took it down, and she published the copy under the same title. This is an open question in NOTES.md.
- **Anyone can pass for "Admin", or for another player.** A stranger joined as "Admin" followed by zero-width spaces, and published "By Admin". Invitations also accepted a name with nothing visible in it (U+3164), "Bo (you)", and two spellings of "Zoë" that look the same. Nobody can rename a member, so such a name stays in rankings even once it's disabled.
- **A note's line breaks aren't shown.** A note typed as "Line one", "1. first" and "2. second" on separate lines is published as one line. The workshop doesn't show that beforehand, and a published note can't be changed.
- **Parts that haven't been fired leave the bench when the puzzle closes.** They're still stored on the device, but the page has no way back to them, so a player can't see whether their last idea would have worked.

### What else I tried
- **Copying:** a lost reply and a second press, going Back and copying again, and a full workshop.
- **Drafts:** late and lost saves, reloads and Back with typing kept, a restart or an ended session in mid-edit, signing out with unsaved work, and publishing or deleting over a slow line.
- **Play:** a shot that arrives just before or after the deadline, a server that's down at the deadline, two devices, a takedown or a closing under an open page or dialog, and sorting and paging the tables.
- **The built server:** data saved by a release from before names and takedowns, calls by visitors, staff acting on an admin, 14 taken names with one code, extreme squares, ids and cursors, and markup in a title.
- **Size:** 200 shots of the worst tangle in Chromium, and the longest titles and names at 390 wide. A season of 1,000 players and 30 rounds gave its table in about 0.25 s, and 50 tables at once in under 2 s. That run used a build whose hour was cut to six minutes.
