# Reviews

## 2027-01-08, of 297fe9b

I drove the built site in Chromium, with real workers and real tabs. Maps are written as in TICKET.md, with `^` for an upper street and `#` for a hole.

### Bugs, worst first

**1. A second tab that's merely open can erase paint and empty Undo, and so cost a town its gold for good.**

- Input: copy Dog Ear, check it, win gold, and go back to its drawing. Open the page in a second window, and touch nothing there. In the first, choose Sheep, press More columns, and at once drag along the back's bottom row while it says "Checking par 2 at this size…". When it has become a draft, press Undo until it's disabled.
- Right: all eight squares have sheep, and two Undos give back the 8 by 4 town with its par, plan and gold. README.md says that every edit is saved at once, that you can decorate during the search, and that "Undo brings everything back". It allows for a lost change when two tabs save together, but here nobody did anything in the second.
- Seen: seven sheep, and only one step of Undo. The town stayed a 9 by 4 draft, with no way back to its plan or gold, and no warning.
- It depends on timing, so repeat it. With Dog Ear and a square every 20 ms, it came once in 46 tries. With Paper Ferry (which keeps its par) and a drag over the back's two bottom rows at 10 ms a square, Undo lost the column's step in 6 of 85 tries, and a sheep too in 2 of those. With no second tab it never came, in 60 tries of each. Nor did it in 45 tries of Pocket Borough at 60 ms a square.

**2. A plan made or gold won while par is being found again is lost if the new size fails, and Undo doesn't bring it back.**

- Input: copy Dog Ear and check it. Play it in a second tab. Go offline with the browser's cache empty, and press More columns in the first tab, which says that it will try again. In the second, follow the hints and win gold. Go online, wait for "Draft… Undo can take that back", and press Undo.
- Right: the 8 by 4 town, at par 2, with the plan and the gold that were just won on that very sheet. The ticket says that Undo of decorating keeps "whatever the town has earned since", and README.md that "Undo brings everything back".
- Seen: 8 by 4 at par 2, with an empty plan and no stamp, though both had been saved. Redo doesn't return them.
- It happens online too, if a run ends during the search. Draw the front `Dhhhhh__` over three rows of `________`, and the back `_^__^^^_`, `_^^_^^__`, `^^^_h^^h`, `^_^^__^^`, with 10 beats (par 3). Run its hints in the second tab, and press More columns in the first as the sixth parcel is delivered. The run ends "nobody could use fewer", and after Undo the town has no stamp.

### For the owner to decide

These look deliberate, or README.md names them, but each could hurt a player.

- **One column can cost the gold for good.** It makes a draft of 7 of the 11 built-in towns that have room for one (README.md's open question). Undo is the only way back, and it ends when the drawing is left or reloaded, which README.md doesn't say. Press More columns on a gold Dog Ear and go straight to My towns: the card turns from "Checking par 2…" to "Draft" with no notice. Fewer columns and Check then give par 2, but no plan or gold. Should the column be refused, or the gold kept for the smaller sheet?
- **A kept plan may stop winning, and nothing says so.** Draw the front `_~_`, `D#^` and the back `tt~`, `_#h`, with 6 beats, and win gold with D onto B in beat 1. After More columns it's "Passed, at par 1" with its gold, but that plan misses in beat 1. The page's own solution stopped winning in 5 of the 67 random towns that kept their par.
- **One unreadable town hides them all.** With two towns saved, I changed one's fuel to 60 in the browser's storage. My towns said "You have no towns yet", with no notice. The old text survives only under a storage key that the page never offers.

### Tried, and found right

- All twelve towns copied, checked, won by their hints, and widened to 9 columns or until they became drafts.
- 754 random towns opened by link, against a separate model that stacks loose cards. The verdict and par agreed on all of them. So did keeping or losing par when each of the 97 that passed gained a column or a row, and Undo gave the par back.
- Slow and quick Undo across two sizes, Undo by keys (also under the Share dialog), and trying again after being offline.
- Links with markup, emoji, right-to-left text, a line break, a wide space and 25 characters for a name.
- The back's caption at 3, 5, 7 and 9 columns by 2 and 4 rows, in eight windows from 320 to 1920 wide.
- Towns that are all streets, three at a time on four cores. The slowest check took 43 s, and the slowest search at a new size 3.5 s.

### What's called proved

In a scratch copy, I made the rules take a change of fuel for decorating, and every claim in rules/ still proved. So that a changed puzzle becomes a draft is only tested. README.md now says so, along with a few smaller gaps.
