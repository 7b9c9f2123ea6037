# Where Lost Boots Go

This web page is a puzzle about reading a river. Someone dropped a boot off the bridge, and it is still circling somewhere. You have a paper map, and a glass that shows the living water under it. Mark every place where the foam stands still, and the finished map shows which eddy holds the boot. If the clues tell you sooner, you can fish for it.

## Start it

You need Stet, and Node 22.15 or later. Run this in the project's folder:

    stet run --watch

## A first search

Open <http://127.0.0.1:8080/?river=1&length=short>. If you've searched this river before, choose "Start again" in the notebook. These four clicks chart one eddy and free one hook. The pixels are counted from the top left corner of a page that's 1280 by 800.

1. Click where the streams cross, just right of the glass's middle, at (514, 403). The status line says "A dividing point, in open water".
2. Click the eye of the circling foam below that, at (522, 498). It says "Widow’s Wheel is charted, and up bobs a rubber duck", and gives the duck's clue, which crosses that eddy off.
3. Click the right tip of the bridge's pier, at (343, 502). That's another dividing point.
4. Click the pier's left tip, at (197, 464). It says "That frees the hook that was snagged on the pier", and the notebook shows "1 hook in hand".

In a window of another size, hints find the same four points. For each, press H twice, let the glass settle, and press M.

## The rules

### Moving and marking

- **Move** by dragging, with the arrow keys, or by clicking the paper to send the glass there. **Zoom** with the wheel, a pinch, or + and -. Press 0 to see the whole map.
- **Mark** by clicking in the glass, or press M to mark at its cross. A mark reaches 26 of the map's units. Each point has one entry, however often it's marked.
- **A whirl** is the eye of an eddy, and marking it draws the circuits round it. **A dividing point** is where streams part, in open water or where they strike or leave a rock, a pier or a bank. Marking it draws its borders.
- **A dividing point's entry** names its reach, which is its third of the river. It also names each eddy whose rim it's on, once that eddy's whirl is marked.
- **A miss** is a try at open, running water. It drops a leaf, which shows where that water goes, and it's counted until the map is finished. The bridge's deck costs nothing, and nor does dry land, which includes the road beyond the deck.
- **The status line takes no mark or miss.** A drag or a pinch can begin on it, and where it lies over the paper, a click on it sends the glass there. A key marks at the cross even if the status line has grown over that.
- **A double click or tap does just what its first click does,** on the map or in closing a dialog. A second press is one within half a second of letting go, and within 24 pixels. Both count from the last click that did something, so a third quick click is ignored too, and steady clicking still gets through. After a dialog closes, the time counts from when the page is next drawn.
- **"Hint",** or H, rings the nearest point that's left. Ask again, and the ring closes in.
- **The map's seven buttons** are whole, clear of each other, and at least 36 pixels each way. Where one row is too short, the zoom buttons sit above the rest.

### Clues and the boot

- **An eddy is charted** once its whirl and the dividing points on its rim are marked. It then gives up something lost, often with a clue. One mark may chart two eddies, and the status line tells of both.
- **A clue** names a trait that the boot's eddy lacks, and crosses off the eddies that have it. An eddy's reach and side are those of its whirl.
- **The boot's eddy** is fixed when the river is made, and is never crossed off.
- **The map is finished** when every point is marked. The last mark says only that, even if it also frees a hook or charts an eddy.
- **The boot is up** exactly when you've hooked it or finished the map. Until then, only clues and empty casts single out its eddy. Its flag then stands where it hides no mark or eddy, and points to the boot's.

### Fishing

- **One hook is snagged on each pier and each boulder.** Marking the last of that rock's dividing points frees it. You begin with none, and always hold those freed less those cast.
- **Cast** with "Cast here" in a charted eddy's entry, which takes the view there, or press C to cast at the cross. An empty cast with C leaves the view where it is.
- **A cast spends one hook,** and is neither a mark nor a miss. It's refused, at no cost, for the first of these that applies: the boot is already up, the cross isn't in a charted eddy, that eddy is crossed off, or you hold no hook.
- **An empty cast** crosses off that eddy alone. The map can be finished with every hook gone.
- **A cast into the boot's eddy** hooks the boot. The notebook keeps the points marked, empty casts, misses and hints as they stood at that cast, and the map is still there to finish.

### Other rivers

"Another river" offers 99,999 rivers in each of three lengths, and the address names the one that's open. The dialog also lists "Your rivers".

- **A river is listed while its notebook has an entry,** and never twice. Misses and hints don't list it. With no river to list, there's no heading either.
- **Each line says how that search stands today:** how many points are marked, where the boot was hooked, and whether the map is finished. It names the boot's eddy only once the boot is up.
- **The river with your latest new mark or cast comes first,** also after a reload, and nothing else moves a river. Those with no saved place in the order come last, by number, and then short, medium, long.
- **Choosing a line** closes the dialog and opens that river. The open river's line says "You're here", and only closes the dialog. Neither looking nor choosing changes a notebook.
- **The dialog opens at once,** however long the list is, and "Set out" stays in reach. How each search stands fills in a moment later.

### Saving

- **The browser keeps your marks and casts on each river,** and they outlast a crash. Your tabs share them, and even an open list of rivers follows the other tabs.
- **Only "Start again" takes any away,** within the limits below. It asks first, and then blanks that river's notebook, so the boot sinks, every hook is snagged again, and the river leaves the list.
- **For a moment after the page opens,** the browser may still be putting back what a crash took. Until it has, a mark, a cast, a hint or "Start again" is ignored, and the status line asks you to try again.
- **Older notebooks still open.** One from before there was fishing holds the hooks that its marks have earned. A mark that's made in a version without the list lists its river, but gives it no place in the order.

## Known limits

- Stet's pages are experimental, and this one has been tried only in Chromium.
- With large text on a phone, you must scroll to the river number's field.
- "Show all" may look disabled while it still works.
- On a phone, pins can hem the boot's eddy in, and the flag's thin pole then passes behind a pin or across another eddy. That's about one long river in 500 when the phone is upright, and one in 50 on its side.
- Offline, the page stutters for a few seconds while the list fills in.
- If two tabs save within a fraction of a second, a mark, a cast or a river's move up the list may be lost, even on different rivers.
- After a save fails and another tab saves, the first tab needs a reload.
- Starting again in one tab may bring back another tab's hint ring.
- A crash may take a move from just before it. If the browser can't write or read IndexedDB, it may take the last minute's moves.
- An unreadable save opens blank, without a notice.
- A few rivers were once redrawn, and their earlier marks are left out without a notice. One that has no other marks is listed for a moment, and then goes.
- A version of the page from before fishing drops every cast when it saves. The marks stay, so those hooks come back.

## What is proved, and what is only tested

The proofs are about rivers and logbooks. Except where it says otherwise below, clicks and keys, the words, the drawing, and saving across reloads and tabs are only tested. Rivers are proposed at random, and any that fails a check is thrown away, so a proof about every river says that no bad one gets through. That a good one is ever found is only tested. Tests try a few hundred rivers, and not all.

### The river

**Foam, borders and lost things follow the same current,** and the things stay in their eddies. This is only tested, on generated rivers and on the screen.

**Nothing passes through rock.** This is checked on every step, since a move that would end on land or cut through a rock is refused. It's proved that:

- No step escapes that check.
- A step that passes it stays out of the rock all along its length, to within a two-thousandth of the rock's radius. That's for radii from 30 to 200, and places within 5,000 of the origin.
- Borders, the rims and circuits of eddies, and the finished map's streams have every point in the water, and no rock between one point and the next. This leaves out the piece that closes a rim, and the joins, under 1.5 units long, from a border to the points at its ends.
- Specks, leaves and their tails stay in the water and clear of rocks, as long as they're given their own river's current. Lost things start and stay in the water.

It's only tested that rivers fit those limits, that those pieces and joins stay off land, that things slide round a rock and don't stick, that no border cuts a bank between steps, and that a lost thing's picture has room.

**A point is classed by counting how the flow turns on a small ring round it.** It's proved that each point has the class which that count gives, and that the count finds no still point if no water on the ring heads upstream. That the class is right is only tested, against a textbook's method.

**No still point is overlooked.** This isn't proved, but is checked as each river is made. The numbers of whirls, dividing points and rocks have to balance, and a sweep rules out still water more than a unit from a known point. The sweep supposes a limit on how sharply the current changes, which is tested. Tests also look for still points by a different method.

**Each point has its own borders.** It's proved that they all begin there: four in open water, one on a shore, and none for a whirl. It's also proved that each whirl has just one eddy, whose rim goes round that whirl and no other point. Where the borders end, and what lies inside a rim, are only tested.

**Foam shows only near the view.** It's proved that after each frame every speck is in the glass, or in a fixed margin round it. The glass's size, that foam fills it, and that none is painted outside it are only tested.

### The search

**Marks.** It's proved that a logbook never has a point twice, and that the notebook's lists have each marked point once, under its own class. A mark finds a point exactly when one is within reach, and a new point is added without losing another. Measuring how far a mark is from a point is only tested.

**Misses.** It's proved that each miss counts once until the map is finished, and that a mark on land or on the deck is never one. That the deck reaches from bank to bank is only tested, as are the rules for the status line and for double clicks.

**Every map can be finished.** It's proved that each point is on the map and clear of the bridge, and that a mark within 25.99 units finds that point and no other, whatever you've cast. Until the map is finished, a hint has an unmarked point to ring. That the glass can be dragged to each point, and where the ring goes, are only tested.

**Hooks and casts.** It's proved that hooks are freed, held and spent, casts refused, eddies crossed off and the figures kept as "Fishing" says. A refusal changes nothing, a cast changes no mark, miss or hint, and only a new point gains you a hook. Which points belong to a rock, that every rock has some, whether a place is inside a rim, and whether an eddy is charted are only tested. Whole searches are also compared with a plain model.

**The boot.** It's proved that a map is finished exactly when every point is marked, and that the boot doesn't begin to rise until it's up. No clue denies a trait of its eddy, and that eddy is never crossed off. It's only tested that an eddy's traits and a clue's words are true, that the clues together leave one eddy, and that the boot does rise. No check covers everything else that might give its eddy away.

**The list of rivers.** It's proved that no river is listed twice, that the list is sorted by the saved order and then by number and length, and that putting a river first leaves the others in their order. Which rivers are listed is only tested, and that includes choosing a redrawn river's logbook, and dropping blank lines without losing or moving another. So are which moves put a river first, and that looking and choosing change no notebook.

**A line in that list.** Given a river and its logbook, it's proved that the line has the right count, says hooked or finished exactly when the notebook would, and names the boot's eddy only once the boot is up. Giving each line its own river and logbook is only tested. How soon the dialog opens, and filling it in offline, were only tried by hand.

### The page

**Saving.** It's proved that a mark, a cast, a hint and "Start again" each happen only once the page has found that its wait for storage is over, and that "Start again" follows a yes in a dialog. Nothing else writes to Stet's storage, apart from the sound's switch and the last river that was open. It's only tested that your marks are otherwise kept, and that one damaged logbook spares the rest. To keep saved marks where they were made, tests pin every point on 41 rivers of each length.

**The wait for storage.** That it ends, and lasts until what a crash took is back, is only tested. Stet's storage works that way today, but doesn't promise to. So test/killed_browser.mjs kills Chromium and moves while the page reopens, and test/no_indexeddb.mjs searches without IndexedDB.

**Layout and sound.** The flag's place is tested on a desktop and a phone, from near and far, and the dialog's fit on a phone. The buttons are tested on screens from 320 by 568 up, either way round, with text from 12 to 24 pixels. Nothing tests that the chimes are heard, or how they sound.

## For its programmers

    stet test           # needs Chromium, and --scripts adds the scripts in test/
    stet prove
    stet release        # writes the site to site/dist

The current is one function, which gives each place a level. Water runs along lines of equal level, and every shore is such a line. Foam, leaves, lost things and the pen that traces a border are all `Drifter`s, which only river/drifter.stet can move.

| In site/src | What it holds |
|-|-|
| river/ | The current, its still points, borders and eddies, and the generator |
| search/ | The logbook, the clues, fishing, the list of rivers, the camera, what's afloat and where the flag goes |
| paint/ | Drawing on the canvas |
| ui/ | The page's state and views. Moves begin in moves.stet, and saves.stet says when a save is safe |
| testing/ | The page tests' searcher, and the saves, places and colors that they share |

A saved mark is a position in the river's list of points, and a saved cast is one in its list of eddies. A change to the generator therefore needs a new storage key. All the logbooks are saved as one value, and the list's order as another. To say how a search stands, the page has to make that river, which a worker does when the line is first drawn.

The page uses Stet's starter look, icons, extra/gestures, the buttons of extra/zoomable, and the dialog, shortcuts and tooltips widgets. It leaves out four parts that might seem to fit:

- The frame of extra/zoomable enlarges a finished picture, and stops at its edges. Here the canvas is repainted at each scale, and the glass has to reach every edge.
- The double tap of extra/gestures works on one element. Here the second click has to be caught wherever it lands, and after a dialog too.
- Toasts go away by themselves, but what the page says about a mark is often an instruction, so it stays in a status line until the next one.
- The columns of extra/data_table are for sorting and filtering. "Your rivers" has one fixed order, and each line is one button, so it's a plain list.
