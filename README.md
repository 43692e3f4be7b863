# The Folding Town Delivery

A puzzle in twelve paper towns, with a workshop for making more. The van can't steer, and its customers live on scraps of street, some of them on the back of the map. You schedule the folds that bring those streets together, and then start the engine.

It's a page of HTML and SVG, written in Stet. Stet's pages are experimental, and this one has been tried only in Chromium.

    stet run --watch    # serves the page, and prints its address
    stet prove          # proves the claims
    stet test           # runs the tests, which need Node 22.15 and Chromium
    stet release        # writes the site to site/dist

## How to play

In each beat of the timeline, the paper can make one move, and then the van drives one square to the right. It has to pass every blue house.

1. Choose a beat. The mat shows the town as that beat begins, and **End** shows it as the plan leaves it. End takes no move, and adds no fuel.
2. Drag a grid line onto another, or press their two letters. An edge makes a flap, which shows its back. Any other line makes a pleat, which carries the paper beyond it, van and all. **Unfold here** opens the latest fold.
3. Start the engine. The flat copy traces the journey over both sides of the sheet, which are lettered as the mat is. A cross marks the first missed connection, or where the van was covered, was stopped by a jam or ran out of fuel, and the legend says which.

Drag a move to another beat to reschedule it. Winning with no more than par moves played earns a gold stamp, and **Hint** gives away one move at a time. **How to play** lists the keys. Plans and stamps are kept in the browser.

## The workshop

**Workshop**, in the header, lists your own towns. Start from a blank sheet or a copy of any town, and paint both sides. **Check** finds the town's par, and it passes if that's 1 to 5. A town that has passed can be played as the twelve are, and **Share** gives a link that holds it.

Adding a column or a row of meadow isn't always only for looks. It moves the edge that a flap is lifted by, and adds a line to fold on. One more column takes Overleaf from par 1 to par 2, and leaves Dog Ear with no way to win. Even at the same par, it can stop a plan from winning. On just those sheets the town becomes a draft, says why, and Undo brings everything back.

A town is **the same puzzle** as before if its streets, customers, depot, holes, fuel and par are the same, and its plan, if that won before, still wins with no more moves played. Its name, scenery and size may differ. **When the saved plan is empty or doesn't win, par alone decides.** The run that earned a stamp isn't kept, so a stamp can then go to a size at which that run wouldn't win.

These must always hold:

- However a playable town arrived, its par is true: some plan wins with that many moves, and none with fewer.
- A link gives back exactly the town that was shared.
- Making, changing, deleting or receiving a town never alters another town, its plan or its stamp.
- A plan and a stamp stay with the puzzle that they were earned in, and pass to no other.
- The paper is painted or folded only by a click, a tap, a key, or a drag of the held mouse or one finger.
- A tab in which you do nothing never loses what you do in another.
- An edit that's only for looks never costs a town its par, its plan or its stamp.
- The drawing, the card in My towns, the game and a new link all show the same town.

And these are the workshop's other rules:

- A town has a name of up to 24 characters, 3 to 9 columns, 2 to 4 rows, and 3 to 10 beats of fuel. Resizing adds meadow, or cuts, at the right and the bottom.
- A hole goes through both sides. Painting on one restores the paper, with meadow behind.
- There's always one depot, on the front, in the lower lane. Placing it elsewhere leaves a plain street. Painting over it, holing it or cutting it off is refused.
- Check refuses a blank name, no customer, or paper in more than one piece. Stopping, editing or leaving abandons a check.
- Changing a town's streets, customers, depot, holes or fuel, or removing a row or a column, makes it a draft again, without par, plan or stamp, and Undo brings those back. Renaming keeps them, but a blank name is refused. A copy starts without them, and so does a link's town.
- A draft that passes Check as the same puzzle that it last was gets back its plan and its stamp, as they stood just before it became a draft, even after a reload. Undo gives back the same ones. Only the last puzzle is remembered, so passing as another forgets it, though Undo still brings it back.
- Decorating keeps the par, the plan and the stamp, with no Check. That's painting scenery over scenery, on either side, or adding a column or a row with which the town would still pass as the same puzzle. Scenery is meadow, water, woods, cottages, field, mill, chapel and sheep. A draft stays a draft.
- Undo and Redo of decorating change the picture, and keep whatever the town has earned since. A tab that's playing the town stays in it, with its plan, and shows the new picture. Share gives the town as it now looks, and an earlier link still gives the earlier picture.
- Opening a link checks its town, adds it and opens it, unless a passed town has the same name, squares and fuel, which opens instead. A link that's damaged, or whose town doesn't pass, adds nothing.

Where the ticket was silent:

- A blank sheet is 7 by 4, with 6 beats and the depot at the top left, and is called "New town". A copy keeps its original's name. My towns has the newest first.
- Every edit is saved at once. A drag, or a spell of typing in the name, is one step for Undo. A finger paints by a tap or along a row, and scrolls up and down.
- Two fingers on the drawing zoom, and paint nothing. If one was already painting, that paint stays, and its stroke ends when the second lands, wherever that is.
- A double click that opens a drawing, or closes a dialog over it, paints nothing, and nor do any more clicks in that row.
- A name's characters are Unicode code points, and its spaces are kept. Only a draft may have a blank name, so Undo won't give one to a town that has passed. Undoing a new name keeps whatever the town has earned since.
- Painting scenery over a street, a customer or a hole changes the puzzle.
- When a passed town gains a column or a row, or Undo takes one away, the page finds its par again by itself. At par 1 that's done at once. Otherwise it's done in a worker, goes on through decorating, leaving the drawing and reloading, and tries again if the page is offline. Any open tab can finish it. Until it ends, the town keeps its plan and its stamp but offers no Play or Share, and a game that's open on it stays on the former sheet and says so. That's the one time when the game lags the drawing, since the new sheet's par isn't known yet.
- The plan is tried at a new size once par is known to hold there, so if both fail, the drawing speaks of par. The hints are always for the new sheet. A new size stops a run, and scenery doesn't.
- Undoing a column or a row is held to the same rule. If the other size is another puzzle, the town gets back what it had at that size, and Redo returns the rest. That goes by the plans of both sizes, so an empty plan never replaces one that wins only at its own size.
- A Share dialog that's open follows another tab's decorating. Under a sheet of five columns or fewer, the back's caption takes two lines.
- A town that's changed back by hand stays a draft until it's checked. The last puzzle is the last that could be played, even if Undo or Redo led to it, or made a draft of it. Whenever Undo or Redo lands on that puzzle, the town has its latest plan and its best stamp. A town that became a draft before drafts remembered anything has nothing to get back.
- If another tab edits the town that's being drawn, the edit shows here, abandons a check and empties Undo. A tab that's playing a town which becomes a draft or is deleted says so, and goes to the last of the twelve that was open.
- Opening the workshop stops a run. A reload goes back to the game, and not to the drawing.
- A link that matches only a draft adds a second town. The notice about a bad link stays until it's closed, or another link is opened.
- A check runs in a worker. In Chromium on a desktop, a copy of one of the twelve takes under half a second, and the slowest town found, 9 by 4 and all streets, takes about 30 seconds and 400 MB. Finding par again at a new size is never a longer search than a check, and took under a second in each town tried.
- A saved par is trusted, and not searched for again. A town whose squares, fuel or solution have been changed in the browser's storage counts as a draft. If the saved towns can't be read at all, My towns starts empty.

## The rules that it keeps

These are proved, for any town and any plan:

- **Streets join only when their ends coincide exactly on the visible surface.** Each step of a journey is between two streets that face up, have no paper over them, and meet at one point. A connection is never called missed when such a street is there.
- **A fold that would cover the van stops the run, and says so.** A beat whose move can be made ends as "covered" exactly when the van would be left under paper or face down. The report's headline then says that the van would be covered, and in which beat. An unfold can cover it only by turning it over.
- **Unfolding returns every square to its place and orientation.** An unfold gives back the paper as it was before the latest fold, and the last one leaves every square at home, the right way round.
- A miss is what lies ahead of the van: no paper, a square with no street, or a street that doesn't meet the van's. Any square that it names is the one on top there.
- A run ends at its first jam, cover or miss, and gives that reason. It runs out of fuel only at the end of the timeline.
- A run is won exactly when the van has passed every customer, and the van then drives no farther. Only such a run has the headline "All delivered!", and every other has a spot to mark on the flat copy.
- **A run earns gold exactly when it's won with no more than par moves played.** Those are the moves up to and including the beat of the last delivery. A run that leaves someone waiting earns no stamp. That the verdict, the postmark and the saved stamp show this is only tested.
- A fold between two lines an even distance apart can be made exactly when the paper touches both, and an unfold when there's a fold to open. Nothing else changes the paper.
- A fold takes every corner where a flap or a pleat would, and keeps the layers in order. It never tears the paper, or puts two squares in the same layer of one cell.
- No beat takes the van to the other lane.
- A plan never holds more moves than its limit, and takes any move that fits. No edit changes its limit or its number of beats. Adding, removing or swapping moves leaves the other beats alone. Loading a plan that fits gives every move back, and clearing one leaves none.

And these are proved of the workshop:

- **No plan wins with fewer moves than the par that Check finds.** If it finds none, no plan of five moves or fewer wins. That the plan it found wins, with exactly that many moves, is checked on every call, and again whenever a saved town is offered for play.
- A check's result is kept only for the squares and fuel that were checked.
- **Scenery changes no run.** In two towns that differ only in scenery, every plan takes the same route and ends the same way.
- **Painting scenery over scenery keeps a passed town's hints, plan and stamp,** and so do Undo and Redo of it.
- Adding columns or rows counts as decorating, and removing any doesn't.
- An edit that doesn't count as renaming or decorating makes a draft. No edit gives a draft a par.
- **No edit, and no search at a new size, loses a plan or a stamp.** The town either keeps them or remembers them.
- **Check gives a draft the plan and the stamp that it remembers exactly when it passes as the same puzzle.** Otherwise it starts with neither, and forgets them.
- A plan or a win is saved only if the town still has the squares, fuel and par that were played, and a plan that won there wins here with no more moves.
- **The search at a new size confirms a par only if it's true there, and gives up on it only if it isn't.** Adding paper to a playable town never takes the old par on trust, and **never leaves it passed with a plan that has stopped winning, or needs more moves.** It keeps the plan and the stamp, unless one of those fails or the paper is in pieces. The search's answer changes no drawing and no other town, and is ignored if the town's size or puzzle has changed meanwhile.
- When Undo or Redo takes a draft back, or changes the puzzle, undoes a cut or returns to a size that had passed, the town gets its latest plan and its best stamp if that's the puzzle which it last was. Any other puzzle comes back exactly as it was, and a draft goes on remembering the last.
- **Reading a link's text gives back exactly the name, squares and fuel that it was written from.**
- **Adding, changing, deleting or receiving a town leaves every other town in the workshop as it was,** with its plan and its stamp. No change brings a deleted town back.
- A drawing keeps within the limits on size and fuel, and has one depot, on the front. Painting changes only its own square, apart from the street that the depot leaves. Resizing keeps the squares that fit, and adds meadow. Each is refused exactly when it would lose the depot or put it on the back.

The proofs cover the rules, and not what the page draws or what its buttons ask of them. They take a town's squares and customers as given. They don't cover two tabs saving at once, when one can overwrite the other's change to any town. That takes something done in each, though a run, a Check or a link that you started saves when it ends, even if you've gone to another tab by then. Nor do they cover a crash: the count of layers would overflow at 40 folds, but no plan here holds more than 7 moves.

These are only tested:

- **That changing a street, a customer, the depot, a hole or the fuel counts as a new puzzle, and not as decorating.** The proofs above about dropping, saving or giving back a plan and a stamp rely on this. Finding whether the paper is in pieces is only tested too.
- That par is found again after Undo or Redo of a new size, or a second new size during the search, and that the new sheet can't be played until then. So is which plan and stamp such a town then has.
- That the rules above add up over many steps. After generated edits, checks, wins and undos, the plan on show has to have won that puzzle and to win still, and the same puzzle has to have the plan and the stamp that it last had. That a draft's memory outlasts a reload, shows no stamp and goes with no link is tested through the page.
- **That the paper is painted or folded only when it's meant.** Chromium double-clicks each button that opens or uncovers a drawing, and tries two fingers in each order on the drawing and the mat. That's its touch emulation, and not a real phone. That a pinch zooms was checked by hand.
- **That a tab which is left alone loses nothing.** It has to save no town, plan or stamp, whatever it hears of, and its answer is also made to arrive late in a drag. Two real tabs were raced by hand, 80 times.
- That the drawn streets are the ones that the rules go by. Chromium measures them, and the van's wheels, at the start of each beat of every town's solution.
- That the proofs' idea of a fold is real paper's. A separate model folds and unfolds piles of loose cards, and has to agree on each square's place, layer, side and orientation.
- That the page shows the report and the mark, what the explanation under the headline says, and where the mark and the trail go. Each kind of ending is run through the page. The trail and the mark are also checked on every run that's one move from a solution, and on every drive that a plan can make, the leaps' numbers have to be clear of each other, the letters and the captions.
- That the van or its outline shows in whichever beat is chosen. The drawing and the rules have to agree on whether it's hidden, in every beat of every run that's one move from a solution, and after generated folds.
- How the maps are read, and that each town can be solved at par and not in fewer moves, by trying every plan.
- End, the legend, the advice under the mat, the animation, dragging, the keys, Undo, hints, stamps and saving. One test plays all twelve towns through the page, and another makes generated edits in two tabs.
- That a drawing is turned into the right town for the search and the game, that the search ends, and that the page keeps its answer with that town. The search is also compared with a plain one on generated towns, and par is checked after generated edits, undos and late checks.
- That a decorated town can still be played and still shows its stamp, and that the answer of a search at a new size reaches its town. Every brush is tried on every square of one town, and the generated edits include resizing and late answers.
- That the drawing, the card, the game and a new link show the same decorated town, that a tab which is playing stays in it, and that a town which was saved before there was decorating keeps its gold. Trying again after being offline was checked by hand.
- That the workshop leaves the twelve's plans and stamps alone. It saves under keys of its own.
- That a link gets into and out of the address bar, that a cut or changed one is called damaged, and that a town which is here already is found.
- Check's refusals, progress and Stop, painting by mouse, touch and keys, the workshop's Undo, and what other tabs see. A page test runs a worker's job on the page's own thread, so the times above, and that Stop ends a real worker, were measured by hand.
- That the page fits windows from 320 to 1920 pixels wide, with its stamps in order. In every town, a run is in view at 390 by 844, and the town and the timeline at 844 by 390. The back's caption is inside the flat copy's panel at every number of columns.

Indexes and arithmetic that the compiler couldn't prove safe are checked at run time. So are the drawing's assumptions that the van is on a street, and that only a move can jam the paper or cover the van.

## Where the brief was silent

- A fold takes every layer, right across the sheet, and has to land within the paper's present width and height. Its two lines are an even distance apart, so that the crease is a grid line.
- Turning the van's own square over, by a fold or an unfold, counts as covering it. A hole that comes down around the van doesn't.
- A street runs through the upper or the lower half of its square, so mirroring can put it out of line. Overleaf, with no moves, ends at a street in the other lane.
- A move that an earlier edit has made impossible jams the paper, and stops the run.
- A plan may have two moves more than par. Every move in it counts toward that limit. Against par, a move in the beat of the last delivery counts, and a later one doesn't, since it isn't played. The fuel lasts as long as the timeline.
- While planning, a van that's under paper or face down is drawn as an outline, upright on the cell where its square lies. If the run would end by covering it, the line under the mat says so in every later beat and at End, even while a fold is being made. Misses and jams wait for the engine.
- Two fingers on the mat neither fold nor zoom. Paper that one finger had already pulled springs back if that finger moves on after a second has landed.
- Pressing a letter that the lifted line can't land on lifts that one instead, and the line under the mat says why.
- On an upright phone, the town stays at the top of the screen as the page scrolls. A run scrolls the beats up under it, so that the town, the verdict, the engine's button and both sides of the flat copy show together. Scrolling back uncovers them. Held sideways, a phone has the timeline beside the town.
- A stamp that was saved when every move counted stays as it is, until a run betters it.
- Every town is open from the start, and hints cost nothing. Undo and hints last until the player leaves the town or reloads.
- Tabs share each town's plan. An edit in one shows in the others, where it stops a run of that town and empties Undo. If two tabs save within a few milliseconds of each other, one change may be lost.
- A held key acts once, apart from the arrows, Undo and Redo. The keys that edit the chosen beat do nothing during a run.

## The code

It's all in site/src. rules/ has the puzzle, the workshop's towns and their claims, and drawing/ has the plain functions that turn a journey into shapes and words. state/ has the vars, and views/ has the markup, with its styles beside it. Only what a player does in a tab may save the towns or the plans from it, since a browser has no lock on them. So a search's answer waits under a key of its own, in state/my_towns.stet.

The page uses Stet's look, icons, dialog, menus, toasts, tooltips, shortcuts, undo and extra/sortable's drag helper. It leaves the `Sortable` list, since moving one move mustn't shift the others to different beats. It leaves tabs for the towns, since their arrow keys are the timeline's. A run's result isn't a toast, since it has to stay until it's been studied. My towns leaves extra/data_table, since it's a gallery of pictures with no columns to sort, and the drawing leaves widgets/list_keys, whose arrows go along only one axis.
