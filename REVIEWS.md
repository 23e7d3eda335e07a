# Reviews

## 2027-01-09, of 8331a91
I found two small bugs. Both lose changes to a draft that's open on two devices. I found none in the light, the rankings, the season's table or who may see what.

### Bugs
Both were seen in scenes, which run the real page and server. Each starts with Ann's solved draft "Detour" (`drafted(ann, detour)`) open on a laptop and a phone.

**1. Unsaved work on a bench is thrown away, unasked, when another device publishes or deletes the draft.**
- Input: the laptop goes offline. Ann places mirrors on A4, B4 and C4 there, and writes a note. Three minutes later the phone publishes the draft, or deletes it. The laptop comes back online.
- Right answer: her work stays on the laptop until she chooses to give it up. NOTES.md says that a setter is asked before they leave a draft that isn't saved, and chooses which version to keep when another device changes it.
- What it did: the editor was replaced by "You have no such draft. It may have been published or deleted.", with no question. A notice quoted the note, but the mirrors were gone, and nothing said so.
- It needs no outage. Let the phone place a mirror on E4, and the laptop then place its three, so that it offers "Save this version". When the phone publishes, the offer and the three mirrors vanish.

**2. After a save whose reply was lost, a tab overwrites another device's change if that change restored the earlier version.**
- Input: the laptop loses every reply to its saves (`:lost_reply(1000), only: "drafts/save"`). Ann places a mirror on A4, which the server saves. After 50 seconds the network recovers. On the phone she presses "Load the saved version" and erases A4, which is saved too. On the laptop she places a mirror on C4.
- Right answer: the laptop says that the draft changed on another device, and saves nothing until she chooses a version (NOTES.md, "If another tab or device changes a draft").
- What it did: the laptop said only "This may or may not have been saved.", and after the click "Draft saved." The saved draft had both A4 and C4, so the phone's change was undone. Only the phone was told of a conflict.

### For the owner to decide
README.md or NOTES.md names the first four as gaps. I tried each, and each could hurt someone.
- **A copy can reveal a round's solution before its deadline.** A round's setter copied it, published the copy and closed that early. Bo read the layout there, and solved the open round in one shot. A player can also publish a copy, and close it to see the layouts of whoever fired at it, while the round is still open.
- **A closed puzzle can come back as a round, with its answer already public.** Bo copied Ann's closed round and published it unchanged. Staff added it to the season with no warning, and Ann won 10 points with her own layout.
- **A takedown can be undone by anyone who has a copy.** Ann copied her puzzle, staff took it down, and she published the copy under the same title. This is an open question in NOTES.md.
- **Anyone can pass for "Admin", or for another player.** A stranger joined as "Admin" followed by zero-width spaces, and published "By Admin". Invitations also accepted a name with nothing visible in it (U+3164), "Bo (you)", and two spellings of "Zoë" that look the same. Nobody can rename a member, so such a name stays in rankings even once it's disabled.
- **A note's line breaks aren't shown.** A note typed as "Line one", "1. first" and "2. second" on separate lines is published as one line. The workshop doesn't show that beforehand, and a published note can't be changed.
- **Parts that haven't been fired leave the bench when the puzzle closes.** They're still stored on the device, but the page has no way back to them, so a player can't see whether their last idea would have worked.

### What else I tried
- **Copying:** a lost reply and a second press, going Back and copying again, and a full workshop.
- **Drafts:** late and lost saves, reloads and Back with typing kept, a restart or an ended session in mid-edit, signing out with unsaved work, and publishing or deleting over a slow line.
- **Play:** a shot that arrives just before or after the deadline, a server that's down at the deadline, two devices, a takedown or a closing under an open page or dialog, and sorting and paging the tables.
- **The built server:** data saved by a release from before names and takedowns, calls by visitors, staff acting on an admin, 14 taken names with one code, extreme squares, ids and cursors, and markup in a title.
- **Size:** 200 shots of the worst tangle in Chromium, and the longest titles and names at 390 wide. A season of 1,000 players and 30 rounds gave its table in about 0.25 s, and 50 tables at once in under 2 s. That run used a build whose hour was cut to six minutes.

## 2027-01-09, a second review, of e964c12
The first review tried the page mostly in scenes. So I ran the built server with Chromium, and looked at accounts, devices, mail and running the server. I found two more small bugs, and none in the light, the rankings, the season's table or who may see what. The code hasn't changed since the first review, so its two bugs are still open.

### Bugs
Both were seen in Chromium, against the built server.

**1. A player's unfired parts are erased, though they haven't signed out.**
- Input: Bo places mirrors on A4 and B4 of Ann's open puzzle "Detour", and doesn't fire. They're still there after a reload. Then one of these happens:
  - He has forgotten his password, and opens the mailed link in that browser. He sets a new one, presses "Sign in with it", and signs in.
  - His session ends, which I caused by disabling and enabling him. Cy signs in at that browser and signs out, and then Bo signs in.
  - He opens the puzzle in a second tab, adds C4, D4 and E4 there, and closes it. In the first tab he turns A4, and reloads.
- Right answer: his parts are still there, or he's told before they go. NOTES.md says that they "stay on their device until they sign out".
- What it did: in the first two cases the bench had no parts, and in the third it had only A4 and B4. Nothing was said. If he opens the link on another device, the parts are kept.

**2. A setter's name can turn their puzzle's deadline back to front, for everyone.**
- Input: a stranger joins as "Eve" followed by U+202E, which is invisible and makes text run from right to left. They publish a puzzle for an hour.
- Right answer: the name is refused, or the tile reads "By Eve · closes in 59 minutes". A name shouldn't change the app's own words and figures.
- What it did: the tile read "By Evesetunim 95 ni sesolc ·". With that name given by an invitation, the puzzle's page showed "2:49 PM" as "MP 94:2", and "12 players" as "sreyalp 21". That line is the page's only mention of the deadline, and nobody can rename a member.
- It also works on "People", where an admin gives roles. The name "Bo (bo@example.com) " followed by U+202E was listed as "Bo (bo@example.com) (moc.elpmaxe@lam)", with its real address reversed.

### For the owner to decide
README.md or NOTES.md allows the first two. I tried each of these, and each could hurt someone.
- **Staff who play can make themselves champion.** In a scene, one of the staff was the only solver of an ordinary puzzle, and added it to the season a minute before its deadline, for 10 points. They finished second, 18 to 20, and then took down a round that only the champion had solved. The finished season then named them champion. The question before a takedown doesn't say that it will change a season.
- **One stranger can bury the open puzzles.** A new account published 100 for a day, which moved a puzzle that was open for a week to page 9. Disabling the account left them all there, and staff can only take them down one at a time.
- **Looking at an earlier shot replaces a player's unfired parts.** Undo brings them back, but not after a reload.
- **"Fewer columns" drops the parts and obstacles in the last column, and says nothing.** "More columns" doesn't bring them back, so only Undo can.
- **An open season's page makes each save costly, even one to a private draft.** With 200 players and 29 closed rounds, a note saved five times a second took 0.01 of a core. It took 1.6 cores while 20 people had the table open, and over 2 with 50 or more. With 200, the log had many lines of "the read ran out of time". Players would hardly notice yet, since shots took under 30 ms. A change to the season showed within 2 s, even with STET_CORES=1.

### What else I tried
- **Accounts:** staff inviting over a member or an invited admin, a disabled invitee's link, two admins disabling or demoting each other at once, and ADMIN_EMAIL set to a member's address. Also Back after signing out, and another account signing in while a player's tab was offline.
- **The browser:** real taps, drags and keys, Undo under a dialog, the time slider, nine windows on one puzzle, and plain http under a LAN name. Also another time zone, screens of 320 by 640 and 740 by 360, and a workshop of 50 worst tangles. A device whose clock is three hours fast lists an open puzzle with "closes 2 hours ago", but can still fire.
- **One tab's saves:** 200 random scenes of eight steps, with Redo, restarts, repeated requests, and requests up to 70 s late. Each ended with the saved draft as shown, and none blamed another device.
- **Running it:** four `kill -9`s during 2,562 accepted shots lost none and doubled none. It refused to start on a journal that was cut short, damaged or in use, and on missing data with DATA_THERE set. A relay that refused, deferred or hung on some addresses didn't delay mail to others.
- **The worst tangle:** a search of my own found none above 2,688 pieces, which agrees with share/bench.stet.
- **Not tried:** backups, `stet deploy docker` and the verifying step of `stet release --verify`, whose tools aren't in this copy of Stet. The release itself passed.
