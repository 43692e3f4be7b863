# The Folding Town Delivery

This is a puzzle about a van that can't steer. Its customers live on scraps of street in a paper town, some of them on the back of the map. You schedule the folds that bring those streets together, and then you start the engine.

The game has twelve towns. The workshop lets you draw more, finds the fewest moves that win each one, and gives you a link to send to a friend. Both are on one page of HTML and SVG, which is written in Stet and keeps your work in the browser.

## Start the page and play

You need Stet, and Node 22.15 or later. Run the first of these in this folder, and open the address that it prints.

    stet run --watch    # serves the page
    stet prove          # proves the claims
    stet test           # runs the tests, which also need Chromium
    stet release        # writes the site to site/dist

### Win Nobridge

The page opens on Nobridge, where a river lies between the van and a blue house. The town is on a green mat, with a letter on each grid line, and the timeline has a box for each beat of the run.

1. Press beat **3** on the timeline. The mat shows the van at the river's edge.
2. Drag line **F** onto line **D**, or press those two letters in turn. The river is folded away.
3. Press **Start the engine**.

The page says "All delivered! You played 1 move, and nobody could use fewer." That earns a gold stamp. In a harder town, **Hint** gives away one move at a time, and **How to play** lists the keys.

### Draw, check and share a town

1. Press **Workshop**, and then **Blank sheet**. The depot is at the top left of the front.
2. Choose **Water**, and press the two squares to the right of the depot.
3. Choose **Lower customer**, and press the next square in that row.
4. Change the name from "New town" to "Ford".
5. Press **Check**. The page says "Passed, at par 1."
6. Press **Share**, and then **Copy link**. Anyone who can reach your page and opens that link gets Ford to play.
7. Press **Close**, and then **Play**. Folding D onto B in beat 1 wins.

## The rules

A *plan* is the moves on the timeline. A town's *par* is the fewest moves that win it. A *draft* is a town in the workshop that hasn't passed Check. *Scenery* is meadow, water, woods, cottages, field, mill, chapel and sheep.

### What must always hold

- Streets join only when their ends coincide exactly on the visible surface.
- A fold that would cover the van stops the run, and says so.
- Unfolding returns every square to its place and orientation.
- However a playable town arrived, its par is true: some plan wins with that many moves, and none with fewer.
- A plan and a stamp stay with the puzzle that they were earned in, and pass to no other.
- An edit that's only for looks never costs a town its par, its plan or its stamp.
- Making, changing, deleting or receiving a town never alters another town, its plan or its stamp.
- A link gives back exactly the town that was shared.
- The drawing, the card in My towns, the game and a new link all show the same town. The one exception is the game while par is in doubt, as told below.
- The paper is painted or folded only by a click, a tap, a key, or a drag of the held mouse or one finger.
- A tab in which you do nothing never loses what you do in another.

### Folding and driving

- In each beat the paper can make one move, and then the van drives one square to the right. It wins by passing every blue house, and its fuel lasts as long as the timeline.
- A move is a fold, or an unfold of the latest fold. A fold takes every layer, right across the sheet, and has to land within the paper's present width and height. Its two lines are an even distance apart, so that the crease is a grid line.
- Lifting an edge makes a flap, which shows its back. Lifting any other line makes a pleat, which carries the paper beyond it, van and all.
- A street runs through the upper or the lower half of its square, so mirroring can put it out of line.
- Turning the van's own square over counts as covering it, but a hole that comes down around the van doesn't. A move that an earlier edit has made impossible jams the paper.
- A run stops at its first missed connection, cover or jam, or when the fuel runs out. A cross then marks the spot, and the legend says why.
- The flat copy traces the journey over both sides of the sheet, which are lettered as the mat is. With five columns or fewer, the back's caption takes two lines.
- A win earns a stamp, which is gold if no more than par moves were played. Moves after the beat of the last delivery aren't played. A town keeps its best stamp.

### Planning

- Every town is open from the start, and hints cost nothing. Hints and Undo last until you leave the town or reload.
- A plan may hold two moves more than par, played or not. You can drag a move to another beat.
- The mat shows the town as the chosen beat begins. **End** shows it as the plan leaves it, and takes no move.
- While you plan, a van that's under paper or face down is drawn as an upright outline. If the run would end by covering it, the line under the mat says so in every later beat and at End. Misses and jams wait for the engine.
- Pressing a letter that the lifted line can't land on lifts that one instead, and the line under the mat says why.
- Paper that one finger has pulled springs back if that finger moves on after a second has landed.
- A held key acts once, apart from the arrows, Undo and Redo. The keys that edit the chosen beat do nothing during a run.
- On an upright phone, the town stays at the top of the screen, and a run scrolls the verdict and the flat copy into view under it. Held sideways, a phone has the timeline beside the town.

### Drawing

- A town has 3 to 9 columns, 2 to 4 rows, and 3 to 10 beats of fuel. Resizing adds meadow, or cuts, at the right and the bottom.
- A name has up to 24 Unicode code points, and its spaces are kept. Only a draft may have a blank name, so neither typing nor Undo gives one to a town that has passed.
- A blank sheet is 7 by 4, with 6 beats. A copy keeps its original's name. Both start as drafts, with no plan or stamp. My towns lists the newest first.
- There's always one depot, on the front, in the lower lane. Placing it elsewhere leaves a plain street. Painting over it, holing it or cutting it off is refused.
- A hole goes through both sides. Painting on one restores the paper, with meadow behind.
- Every edit is saved at once. A drag, or a spell of typing in the name, is one step for Undo, which lasts until you leave the drawing.
- A finger paints by a tap or along a row, and scrolls up and down. A second finger ends the stroke, whose paint stays, and two fingers zoom.
- A double click that opens a drawing, or closes a dialog over it, paints nothing, and nor do any more clicks in that row.
- Opening the workshop stops a run, and a reload goes back to the game.

### Checking and sharing

- **Check** finds a town's par, and the town passes if that's 1 to 5. It refuses a blank name, a town with no customer, and paper in more than one piece. Stopping, editing or leaving abandons a check.
- Only a town that has passed can be played or shared. A link holds its name, squares and fuel as they were when the link was made, and no plan or stamp.
- Opening a link checks its town, adds it and opens it. If a town that has passed already has that name, squares and fuel, it opens instead.
- A link that's damaged, or whose town doesn't pass, adds nothing. The notice about it stays until you close it or open another link.

### Changing a town that has passed

A town is **the same puzzle** as before if its streets, customers, depot, holes, fuel and par are the same, and its plan, if that won before, still wins with no more moves played. Its name, scenery and size may differ.

- **Decorating** keeps the par, the plan and the stamp, with no Check. That means renaming, painting scenery over scenery, or adding a column or a row with which the town would pass as the same puzzle.
- **Added paper puts par in doubt,** since it moves an edge and adds a line to fold on. One more column takes Overleaf from par 1 to par 2. So the page finds par again by itself, and then tries the plan. At par 1 that's done at once. Otherwise any open tab can finish it, even after a reload, and tries again if it's offline. Meanwhile you can decorate, but there's no Play or Share, and a game that's open stays on the former sheet and says so. If par or the plan fails, the town becomes a draft, and the drawing says which. If both fail, it speaks of par.
- **Any other edit makes a draft,** which shows no par, plan or stamp. It stays one until it's checked, even if you change it back by hand.
- **A draft remembers its last puzzle,** which is the last that could be played, along with that puzzle's plan and stamp. It gets them back if it passes Check as the same puzzle, even after a reload. Passing as another puzzle forgets them, but a check that's refused forgets nothing.
- **Undo and Redo** of decorating keep whatever the town has earned since, and a change of size is held to the rule for added paper. Any other step comes back with the par, the plan and the stamp that it had, even if they had been forgotten. If that step is the town's last puzzle, it has the latest plan and the best stamp. That goes by the plans of both, so an empty plan never replaces one that wins only at its own size.

### Several tabs

- Tabs share each town's plan. An edit in one shows in the others, where it stops a run of that town and empties Undo.
- If another tab edits the town that you're drawing, the edit shows here, abandons a check and empties Undo.
- A game or a Share dialog follows another tab's decorating. The game keeps its plan, and its hints are for the sheet that it shows. A new size stops a run, and scenery doesn't.
- If the town that you're playing becomes a draft or is deleted, the tab says so, and goes to the last of the twelve that was open.

## What is proved, and what is only tested

The proofs cover the rules, for any town and any plan. They take a town's squares and customers as given, and speak only of calls that don't crash. They don't cover what the page draws, or what its buttons ask of the rules. Indexes and arithmetic that the compiler couldn't prove safe are checked as the page runs.

### Proved of the game

- Each step of a journey is between two streets that face up, have no paper over them, and meet at one point. A connection is never called missed when such a street is there, and a miss names what does lie ahead. No beat takes the van to the other lane.
- A beat whose move can be made ends as "covered" exactly when the van would be left under paper or face down. The report's headline then says so, and in which beat. An unfold can cover the van only by turning it over.
- A fold can be made exactly when the paper touches both of its lines, and an unfold when there's a fold to open. A fold takes every corner where a flap or a pleat would, and keeps the layers in order. It never tears the paper, or puts two squares in the same layer of one cell.
- An unfold gives back the paper as it was before the latest fold, and the last one leaves every square at home, the right way round.
- A run ends at its first jam, cover or miss, and gives that reason. It runs out of fuel only at the end of the timeline.
- A run is won exactly when the van has passed every customer, and the van then drives no farther. Only such a run earns a stamp or the headline "All delivered!", and every other has a spot to mark. It earns gold exactly when no more than par moves were played.
- A plan never holds more moves than its limit, and takes any move that fits. Adding, removing or swapping moves leaves the limit and the other beats alone. Loading a plan that fits gives every move back.
- In two towns that differ only in scenery, every plan takes the same route and ends the same way.

### Proved of the workshop

- No plan wins with fewer moves than the par that the search finds. If it finds none, no plan of five moves or fewer wins. That its solution wins, with exactly that many moves, is checked on every call, and again whenever a saved town is offered for play.
- A check's result is kept only for the squares and fuel that were checked. It gives a draft the plan and the stamp that it remembers if it's the same puzzle, and otherwise neither.
- Painting scenery over scenery keeps a passed town's solution, plan and stamp, and so do Undo and Redo of it. Adding columns or rows counts as decorating, and removing any doesn't. An edit that doesn't count as decorating leaves a draft.
- After any edit, or any search at a new size, a town either keeps its plan and its stamp or remembers them.
- The search at a new size confirms a par only if it's true there, and gives up on it only if it isn't. Adding paper to a passed town never takes the old par on trust, and never leaves it passed with a plan that has stopped winning or needs more moves. The town keeps its plan and its stamp unless one of those fails or the paper is in pieces. An answer changes no drawing, and is ignored if the town's size or puzzle has changed meanwhile.
- Undo and Redo give a town the step's squares and fuel. The town keeps or remembers its plan and its stamp if only a name or scenery differs, or if it's going over added paper to a step that's a draft or is the same puzzle only at its drawn size. Any other step is put back as it was, except that a draft remembers the last puzzle, and the last puzzle gets its latest plan and best stamp.
- A plan or a win is saved only if the town still has the streets, customers, depot, holes, fuel and par that were played. One that won there has to win here, with no more moves.
- Reading a link's text gives back exactly the name, squares and fuel that it was written from. Putting a town into the shape in which it's saved loses nothing.
- Adding, changing, deleting or receiving a town leaves every other town in the workshop as it was. No change brings a deleted town back.
- A drawing keeps within the limits on size and fuel, and has one depot, on the front. Painting changes only its own square, apart from the street that the depot leaves. Resizing keeps the squares that fit, and adds meadow. Each is refused exactly when it would lose the depot or put it on the back.

### Only tested

- It's only tested that changing a street, a customer, the depot, a hole or the fuel counts as a new puzzle, though the proofs about plans and stamps rely on that. The same goes for finding whether the paper is in pieces.
- The proofs are about one step at a time. Generated runs of edits, late checks, wins and undos test that par stays true, that the plan on show still wins, and that the same puzzle has its latest plan and stamp. Only tests cover finding par again after Undo, Redo or a second new size.
- A separate model folds piles of loose cards, to test that the proofs' idea of a fold is real paper's. A plain search tries every plan, to test the twelve's pars and the real search. That the search ends, and that maps and drawings become the right towns, is only tested too.
- Page tests cover all that you see and press, in the game and the workshop. That includes the verdict, the stamps, the trail, the keys, Undo, hints, links in the address bar, and what other tabs see. They play all twelve towns, follow the examples above, and open what earlier versions of the page saved.
- Page tests also check that an idle tab saves no town, plan or stamp, and that the workshop leaves the twelve's plans and stamps alone.
- Chromium measures that the drawn streets are the ones that the rules go by, and that the page fits windows from 320 to 1920 pixels wide. It also tries double clicks, and two fingers in each order.
- A few things were only tried by hand: being offline, stopping a real worker, zooming by a pinch, racing two real tabs, and the times below.

## Known limits

- Stet's pages are experimental. This one has been tried only in Chromium, and with emulated touch in place of a real phone.
- One saved town that can't be read hides them all. My towns then starts empty, with no notice.
- The drawing can say "Undo can take that back" when it can't, if it was reopened while par was being found. Putting the size back and pressing Check still gives back the plan and the stamp.
- If two tabs save within a few milliseconds of each other, one change may be lost. A run, a Check or a link saves when it ends, even if you've gone to another tab by then.
- When a town's plan is empty or doesn't win, par alone decides whether it's the same puzzle. The run that earned a stamp isn't kept, so the stamp can then go to a size at which that run wouldn't win.
- A saved par is trusted, and isn't searched for again. A town whose squares, fuel or solution have been changed in the browser's storage counts as a draft.
- A town that became a draft before drafts remembered anything has nothing to get back.
- A check can be slow. On a desktop, a copy of one of the twelve takes under half a second, but the slowest town found, 9 by 4 and all streets, takes 30 to 45 seconds and 400 MB. Finding par again at a new size took at most a few seconds.
- A pinch on the game's mat doesn't zoom.
- The count of layers would overflow at 40 folds, but no plan holds more than 7 moves.

## The code

It's all in site/src, with each file's tests and styles beside it.

- rules/ has the puzzle, the workshop's towns and their claims. A town's life is in own_town.stet, whose parts hold its Undo, its spec functions and the shape in which it's saved.
- drawing/ has the plain functions that turn a journey into shapes and words.
- state/ has the vars, and runs each search for par in a worker. A browser has no lock on its storage, so only what a player does in a tab may save towns or plans from it. That's why a search's answer waits under a key of its own, in my_towns.stet.
- views/ has the markup.
- helpers.tests has the steps that page tests share, and rules/bench.tests plays edits on a town with no page.

The page uses Stet's look, icons, dialog, menus, toasts, tooltips, shortcuts, undo and extra/sortable's drag helper. It leaves the `Sortable` list, since moving one move mustn't shift the others to different beats. It leaves tabs for the towns, since their arrow keys are the timeline's. A run's result isn't a toast, since it has to stay until it's been studied. My towns leaves extra/data_table, since it's a gallery of pictures with no columns to sort, and the drawing leaves widgets/list_keys, whose arrows go along only one axis.
