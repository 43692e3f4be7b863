# Reviews

## 2027-01-08, of 297fe9b

I drove the built site in Chromium, with real workers and real tabs. Maps are written as in TICKET.md, with `^` for an upper street and `#` for a hole.

### Bugs, worst first

**1. A second tab that's merely open can erase paint and empty Undo, and so cost a town its gold for good.**

- Input: copy Dog Ear, check it, win gold, and go back to its drawing. Open the page in a second window, and touch nothing there. In the first, choose Sheep, press More columns, and at once drag along the back's bottom row while it says "Checking par 2 at this size…". When it has become a draft, press Undo until it's disabled.
- Right: all eight squares have sheep, and two Undos give back the 8 by 4 town with its par, plan and gold. README.md says that every edit is saved at once, that you can decorate during the search, and that "Undo brings everything back". It allows for a lost change when two tabs save together, but here nobody did anything in the second.
- Seen: seven sheep, and only one step of Undo. The town stayed a 9 by 4 draft, with no way back to its plan or gold, and no warning.
- It depends on timing, so repeat it. With Dog Ear and a square every 20 ms, it came once in 46 tries. With Paper Ferry (which keeps its par) and a drag over the back's two bottom rows at 10 ms a square, Undo lost the column's step in 6 of 85 tries, and a sheep too in 2 of those. With no second tab it never came, in 60 tries of each. Nor did it in 45 tries of Pocket Borough at 60 ms a square.

**2. A plan made or gold won while par is being found again is lost if the new size fails, and Undo doesn't bring it back.**

- Input: copy Dog Ear and check it. Play it in a second tab. Go offline with the browser's cache empty, and press More columns in the first tab, which says that it will try again. In the second, follow the hints and win gold. Go online, wait for "Draft… Undo can take that back", and press Undo.
- Right: the 8 by 4 town, at par 2, with the plan and the gold that were just won on that very sheet. The ticket says that Undo of decorating keeps "whatever the town has earned since", and README.md that "Undo brings everything back".
- Seen: 8 by 4 at par 2, with an empty plan and no stamp, though both had been saved. Redo doesn't return them.
- It happens online too, if a run ends during the search. Draw the front `Dhhhhh__` over three rows of `________`, and the back `_^__^^^_`, `_^^_^^__`, `^^^_h^^h`, `^_^^__^^`, with 10 beats (par 3). Run its hints in the second tab, and press More columns in the first as the sixth parcel is delivered. The run ends "nobody could use fewer", and after Undo the town has no stamp.

### For the owner to decide

These look deliberate, or README.md names them, but each could hurt a player.

- **One column can cost the gold for good.** It makes a draft of 7 of the 11 built-in towns that have room for one (README.md's open question). Undo is the only way back, and it ends when the drawing is left or reloaded, which README.md doesn't say. Press More columns on a gold Dog Ear and go straight to My towns: the card turns from "Checking par 2…" to "Draft" with no notice. Fewer columns and Check then give par 2, but no plan or gold. Should the column be refused, or the gold kept for the smaller sheet?
- **A kept plan may stop winning, and nothing says so.** Draw the front `_~_`, `D#^` and the back `tt~`, `_#h`, with 6 beats, and win gold with D onto B in beat 1. After More columns it's "Passed, at par 1" with its gold, but that plan misses in beat 1. The page's own solution stopped winning in 5 of the 67 random towns that kept their par.
- **One unreadable town hides them all.** With two towns saved, I changed one's fuel to 60 in the browser's storage. My towns said "You have no towns yet", with no notice. The old text survives only under a storage key that the page never offers.

### Tried, and found right

- All twelve towns copied, checked, won by their hints, and widened to 9 columns or until they became drafts.
- 754 random towns opened by link, against a separate model that stacks loose cards. The verdict and par agreed on all of them. So did keeping or losing par when each of the 97 that passed gained a column or a row, and Undo gave the par back.
- Slow and quick Undo across two sizes, Undo by keys (also under the Share dialog), and trying again after being offline.
- Links with markup, emoji, right-to-left text, a line break, a wide space and 25 characters for a name.
- The back's caption at 3, 5, 7 and 9 columns by 2 and 4 rows, in eight windows from 320 to 1920 wide.
- Towns that are all streets, three at a time on four cores. The slowest check took 43 s, and the slowest search at a new size 3.5 s.

### What's called proved

In a scratch copy, I made the rules take a change of fuel for decorating, and every claim in rules/ still proved. So that a changed puzzle becomes a draft is only tested. README.md now says so, along with a few smaller gaps.

## 2027-01-08, a second look, of e7ec0a6

The code is as it was above. I looked mostly at what a hand does: fingers, double clicks, and keys in the middle of a drag. I drove the released site in Chromium, with its touch emulation in place of a real phone. I didn't try the two bugs above again.

### Bugs, worst first

**3. Pinching to zoom in on the drawing paints it, and costs a town its gold.**

- Input: on a touch screen of 390 by 844, copy Nobridge, check it, win gold, and press Workshop and Edit. Put two fingers side by side on the front's third row, 60 pixels apart about its fourth square, and spread them.
- Right: the page zooms, and the town is as it was. README.md says that a finger paints "by a tap or along a row", and this is neither. The squares are about 40 pixels wide there, so zooming is a natural way to start decorating.
- Seen: the page zooms, and the square under the second finger (front, row 3, column 5) becomes a lower street, which is the brush that the page starts with. The town is saved as a draft, without par, plan or gold. The line that says so is outside the zoomed view. Undo brings them back, but after a reload they're gone for good.
- It came in all 9 pinches that were more sideways than upright, slow or quick, one of them at 768 by 1024. A slanting one painted two squares. Upright pinches and scrolling painted nothing.

**4. A double click on Edit paints a street, and costs a town its gold.**

- Input: at 1280 by 800, copy Nobridge, check it and win gold. Make one more town, so that Nobridge is the second card in My towns. Double-click the middle of its Edit button.
- Right: the drawing opens with the town as it was, since nobody chose a square. A double click on Delete, where the second click lands on the dialog's own Delete, rightly deletes nothing.
- Seen: the drawing opens as a draft, with a lower street at the front's bottom right. It says only "Draft. Choose something to paint…". Undo mends it, but someone who presses My towns has lost the plan and the gold for good. Painting the woods back and pressing Check gives only the par.
- It needs the button to lie where a square will be. That was so of the second card at 1280, 1366, 1440 and 1920 wide, and of the first at 1024. A double click on the first card's Copy likewise gave a copy that differed from its original. A double tap on a phone did no harm.

**5. After Undo in the middle of a stroke, the mouse can paint with no button down.**

- Input: in a gold Nobridge's drawing, choose Sheep and press More columns. Hold the mouse down on a square of the new column, and press Ctrl+Z twice, which takes the column away. Let go over the tools, and then move the mouse over a street.
- Right: nothing is painted, since the button is up.
- Seen: the street becomes sheep, and the town a draft. It doesn't come if the button is let go beside the sheet, or if the column is still there.

**6. The drawing can say "Undo can take that back" when it can't.**

- Input: go offline with the browser's cache empty, and press More columns on a gold Dog Ear. Press My towns and Edit, paint one sheep, and go online.
- Right: the line doesn't offer Undo, since the column's step went when the drawing was left.
- Seen: "Draft. At this size the paper makes a different puzzle, so its par no longer holds. Undo can take that back." Undo takes away the sheep, and is then disabled. The town stays a 9 by 4 draft.

### For the owner to decide

- **Any stray street costs the gold for good once the drawing is left.** README.md says that changing a town back by hand doesn't return it, and that's what makes bugs 3 to 5 costly. Should a town that passes again with the very same puzzle get back its plan and stamp? Should a passed town open with a scenery brush?
- **A pinch on the game's mat folds the paper, and doesn't zoom.** In Nobridge, with beat 3 chosen, it replaced F onto D with E onto G. Undo is there for it.

### Tried, and found right

- 340 random plans in 170 random towns with holes and streets on both sides, each fold made by a real drag, in three windows. A separate model of loose cards agreed on the headline, the parcels and the place of the cross. No leap's number left the flat copy's panel.
- About 7,600 random clicks, taps, drags and keys in the game and the workshop, with no panic. Nor did very quick clicks take the size or the fuel past its limits.
- Storage that's full, which says so and saves the town once there's room, and storage that's blocked, which says so and still plays.
- Going Back to the page after another tab's edits, one link opened in two tabs at once, a link that arrives under the Delete dialog, and the game's keys under How to play.
- Names typed through an input method, pasted too long, and blanked and then undone.
- The sheet holds still as the line under it changes, in 14 windows. With 300 towns, a dab of paint takes 0.1 s, and My towns takes 3 s to open.
