# Where Lost Boots Go

Someone dropped a boot off the bridge, and it is still circling somewhere. You have a paper map of a generated river, and a glass that shows the living water under it. Read the foam, and mark every place where it stands still. Each dividing point inks the borders that run from it, each charted eddy gives up something lost, and the finished map shows which eddy holds the boot. If the clues tell you sooner, you can fish for it.

- **Move** by dragging or with the arrow keys, or click the paper to send the glass there.
- **Zoom** with the wheel, a pinch, or + and -. 0 shows the whole map.
- **Mark** by clicking in the glass, or press M to mark at its cross. A miss drops a leaf, which shows where that water goes. Dry land and the bridge's deck cost nothing, and the status line takes no mark. A double click or double tap does just what its first click does, on the map or in closing a dialog.
- **Fish** with "Cast here" in a charted eddy's entry, or press C to cast at the cross. Each cast spends a hook, which you free by marking all of a pier's or a boulder's dividing points.
- **Hint**, or H, rings the nearest point that's left. Ask again, and the ring closes in.
- **Another river** offers 99,999 of them, in each of three lengths. The address names the river, and the browser keeps your marks and casts on each. Its list, "Your rivers", takes you back to any that you've searched.

It's written in Stet, whose pages are experimental. This one has been tried only in Chromium.

    stet run --watch    # serves it at http://127.0.0.1:8080, and needs Node 22.15 or later
    stet test           # needs Chromium too, and --scripts adds the scripts in test/
    stet prove
    stet release        # writes the site to site/dist

Two limits of the controls are known:

- With large text on a phone, you must scroll to the river number's field.
- "Show all" may look disabled while it still works.

## Saving

Tabs share their notebooks, which outlast a crash. Only "Start again" takes away a mark or a cast that was saved, within the limits below.

For a moment after the page opens, the browser may still be putting back what a crash took. Until it has, a mark, a cast, a hint or "Start again" is ignored, and the status line asks you to try again.

- **Two tabs saving at once may lose a move.** All the logbooks are saved as one value, so if two tabs save within a fraction of a second, a mark or a cast may be lost, even on different rivers. So may a river's move to the top of the list.
- **A rollback drops casts.** A version of the page from before fishing drops them all when it saves. The marks stay, so those hooks come back.
- **An unreadable save, or a redrawn river, opens blank** without a notice.
- **After a save fails and another tab saves,** the first tab needs a reload.
- **Starting again in one tab** may bring back another tab's hint ring.
- **A crash may take a move from just before it,** since the copy that outlasts one takes a moment to write. That copy is in IndexedDB. If the browser can't write or read it, a crash may take the last minute's moves.

## Fishing

- **One hook is snagged on each pier and each boulder.** Marking the last of that rock's dividing points frees it. You begin with none, and always hold those freed less those cast.
- **A cast spends one hook,** and is neither a mark nor a miss. It's refused, at no cost, for the first of these that applies: the boot is already up, the cross isn't in a charted eddy, that eddy is crossed off, or you hold no hook.
- **An empty cast** crosses off that eddy alone. The boot's eddy is never crossed off, and the map can be finished with every hook gone.
- **A cast into the boot's eddy** raises the boot. The notebook keeps the points marked, empty casts, misses and hints as they stood at that cast, and the map is still there to finish.
- **The boot is up** exactly when you've hooked it or finished the map. Until then, only clues and empty casts single out its eddy.
- **Casts are saved with the marks.** A logbook from before there was fishing holds the hooks that its marks have earned. "Start again" sinks the boot, forgets the casts and snags every hook again.

## Your rivers

- **A river is listed while its notebook has an entry,** and never twice. Misses and hints don't list it, and "Start again" takes it off. With no river to list, there's no heading either.
- **Each line says how that search stands today:** how many points are marked, where the boot was hooked, and whether the map is finished. It names the boot's eddy only once the boot is up.
- **The river with your latest new mark or cast comes first,** also after a reload. Visits, misses, hints, repeated marks and refused casts don't move a river. Those from before there was a list come last until you add to them, by number, and then short, medium, long.
- **Choosing a line** closes the dialog and opens that river. The open river's line says "You're here", and only closes the dialog. Neither looking nor choosing changes a notebook.
- **The list follows your other tabs,** even while it's open.
- **The dialog opens at once,** however long the list is, and "Set out" stays in reach. How each search stands fills in a moment later.

## How it works

The current is one function, which gives each place a level. Water runs along lines of equal level, and every shore is such a line. Foam, leaves, lost things and the pen that traces a border are all `Drifter`s, which only river/drifter.stet can move.

| In site/src | |
|-|-|
| river/ | The current, its still points, borders and eddies, and the generator |
| search/ | The logbook, the clues, fishing, the list of rivers, the camera, what's afloat and where the flag goes |
| paint/ | Drawing on the canvas |
| ui/ | The page's state and views |

## The rules

Three limits apply to all of these.

- **The proofs are about rivers and logbooks, and not the screen.** Except where it says otherwise below, handling clicks and keys, the words, the drawing, and saving across reloads and tabs are only tested.
- **Rivers are made by trial.** The generator proposes them at random, and throws away any that fails its checks. So a proof about every river says that no bad one gets through. That the generator ever finds a good one is only tested.
- **Tests try a few hundred rivers,** and not all.

**Foam, borders and lost things follow the same current.** This is tested, not proved. On generated rivers, borders, tails of foam and lost things all go the way that the water does, and the things stay in their eddies. On the screen, specks move to where the current takes them, also after a change of river.

**Nothing passes through rock.** This is checked on every step: a drifter refuses a move that would end on land or cut through a rock. It's proved that:

- No step escapes that check.
- A step that passes it stays out of the rock all along its length, to within a two-thousandth of the rock's radius. That's for rocks with radii from 30 to 200, and places within 5,000 of the origin. That generated rivers fit those limits is only tested.
- Borders, the rims and circuits of eddies, and the finished map's streams have every point in the water, and no rock between one point and the next. This leaves out the piece that closes a rim, and the joins, under 1.5 units long, from a border to the still points at its ends. It's tested that those stay off land.
- Specks, leaves and their tails stay in the water and clear of rocks, as long as they're given their own river's current. Lost things start and stay in the water.

A drifter that never moved would meet all of that, so it's tested that they slide round a rock and don't stick. A bank is checked only where a step ends. That no border cuts a bank in between is tested, and so is the room that a lost thing's picture needs.

**A mark is classed from the flow around it,** by counting how the flow turns on a small ring round the point.

- Proved: each point has the class which that count gives. If no water on the ring heads upstream, the count finds no still point.
- Only tested: that the count gives the right class, against a textbook's method.

**No still point is overlooked.** This is checked for each river as it's made, and isn't proved. The numbers of whirls, dividing points and rocks have to balance, as the Poincaré–Hopf theorem says. A sweep of the river then rules out still water more than a unit from a known point. That sweep supposes a limit on how sharply the current changes, which is tested. Tests also look for still points by a different method.

**Each mark draws its own borders.**

- Proved: each point has its own borders, which all begin there: four in open water, one on a shore, and none for a whirl. Each whirl has just one eddy, whose rim goes round that whirl and no other point.
- Only tested: where the borders end, and working out what lies inside a rim.

**Each point has one entry, however often it's marked.**

- Proved: a logbook never has a point twice, and the notebook's lists have each marked point once, under its own class. A mark finds a point exactly when one is within reach. Marking a new point adds it, and loses no other. Each miss counts once, until the map is finished.
- Only tested: measuring how far a mark is from a point.

**A miss is a try at open, running water in the glass, and counts once.**

- Proved: a mark on land or on the bridge's deck never adds a miss. It finds a point that's within reach, as any mark does.
- Only tested: that the deck's outline reaches from bank to bank, that the status line takes no mark or miss, and that a double click does what one click does, on the map or in closing a dialog.

**"Start again" asks first.** It's proved that it runs only after a yes in a dialog. No proof stops other code on the page from replacing a saved logbook, so it's only tested that your marks are otherwise kept.

**Every map can be finished.**

- Proved: each point is on the map and clear of the bridge. A mark reaches 26 units, and one within 25.99 of a point finds that point and no other, whatever you've cast. Until the map is finished, a hint has an unmarked point to ring.
- Only tested: that the glass can be dragged to each point, and where the ring goes.

**You hold the hooks that you've freed, less those cast.**

- Proved: a rock's hook is free exactly when the rock has points and all of them are marked. You begin with none, and only a new point can gain you one. A cast spends exactly one, and you can't cast more than you've freed.
- Only tested: which points belong to a rock, and that every rock has some.

**A cast does what the rules of fishing say.**

- Proved: a cast is refused for the first reason that applies, and is otherwise made. A refusal changes nothing, and a cast changes no mark, miss or hint. An empty cast crosses off its own eddy and no other. Hooking the boot records the figures of that moment, which no later mark, hint or cast changes.
- Only tested: whether a place is inside a rim, and whether an eddy is charted. Whole searches are also compared with a plain model.

**The boot shows once it's hooked or the map is finished.**

- Proved: a map is finished exactly when every point is marked. The boot doesn't begin to rise until then, or until it's hooked. No clue denies a trait of the boot's eddy, such as its spin or its reach, and that eddy is never crossed off.
- Only tested: working out an eddy's traits, that each clue's words are true, that the clues together rule out all the other eddies, and that the boot does rise. No check covers everything else that might give its eddy away.

**Your rivers are listed once each, latest first.**

- Proved: no river is listed twice. The list is sorted by the saved order, and then by number and length. Putting a river first leaves the others in their order.
- Only tested: which rivers are listed. That covers telling whether a logbook has an entry, picking the right one for a redrawn river, and dropping the blank lines after the sort without losing or moving any other. It's also only tested that just a new mark or a cast moves a river, and that looking and choosing change no notebook.

**A line agrees with its notebook.**

- Proved: given a river and its logbook, the line's count is that of the points marked. It says hooked or finished exactly when the notebook would, and names the boot's eddy only once the boot is up.
- Only tested: giving each line its own river and logbook, and the dialog's fit on a phone.
- Only tried by hand: how soon the dialog opens, and filling in the lines offline.

**The flag hides no mark or eddy.** This is tested, on a desktop and a phone, with the map seen whole and from close by. On a phone, pins can hem the boot's eddy in, and the flag's thin pole then passes behind a pin or across another eddy. That's about one long river in 500 when the phone is upright, and one in 50 on its side.

**The map's seven buttons are clear of each other,** whole, and at least 36 pixels each way. Where one row is too short, the zoom buttons sit above the rest. This is tested on screens from 320 by 568 up, either way round, with text from 12 to 24 pixels.

**Foam shows only near the view.** It's proved that after each frame every speck is in the glass, or in a fixed margin round it. That foam fills the glass, the size of the glass, and that no foam is painted outside it are only tested.

**Saved marks stay where they were made.** This is tested, by pinning the place and class of every point on 41 rivers of each length. It's also tested that one damaged logbook spares the rest.

**A move while the page opens costs you nothing that was saved.**

- Proved: a mark, a cast, a hint and "Start again" each happen only once the page has found that its wait for storage is over. Nothing else writes to Stet's storage, apart from the sound's switch and the last river that was open.
- Only tested: that the wait lasts until what a crash took is back, and that it ends. Stet's storage works that way today, but doesn't promise to. So test/killed_browser.mjs kills Chromium, and moves while the page reopens.

Page tests read the notebook's text and the canvas's pixels. Nothing tests that the chimes are heard, or what they sound like.

## Decisions

- Where a stream strikes or leaves a rock, a pier or a bank, that's a dividing point too, and has to be marked.
- No border runs from a whirl, so marking one draws the circuits round it.
- An eddy's reach and side are those of its whirl.
- The boot's eddy is fixed when the river is made. The clues may single it out early, but the boot rises only when it's hooked, or at the last mark.
- A dividing point's entry names its reach, and each eddy whose rim it's on, once that eddy's whirl is marked. One mark may chart two eddies, and the status line then tells of both.
- The road beyond the bridge's deck is dry land. A drag or a pinch can begin on the status line, and where it lies over the paper, a click on it still sends the glass there. A key marks at the cross even if the status line has grown over that, so that the keyboard can reach every point.
- The boot's flag stands where it hides no mark or eddy, and points to the boot's eddy from there.
- The mark that finishes the map says only that, even if it also frees a hook or charts an eddy.
- "Cast here" takes the view to that eddy, so that the cast is seen. An empty cast with C leaves the view where it is.
- A saved mark is a position in the river's list of points, and a saved cast is one in its list of eddies. A change to the generator therefore needs a new storage key.
- The order of "Your rivers" is saved under a key of its own, so the logbooks are saved as they always were. A mark that's made in an earlier version of the page lists its river, but doesn't move it.
- To say how a search stands, the page has to make that river. A worker does so when the line is first drawn. Offline, the page does it itself, and stutters for a few seconds.
- A few rivers were once redrawn, and marks from before then aren't in their notebooks. That only shows once the river is made, so a river with no other marks is listed for a moment, and then goes.
- A double click's second press comes within half a second of letting go, and within 24 pixels. Both count from the last click that did something, so a third quick click is ignored too, and steady clicking still gets through. After a dialog closes, the time counts from when the page is next drawn, since making a river holds it up.

## Stet's parts

The page uses the starter's look, icons, extra/gestures, the buttons of extra/zoomable, and the dialog, shortcuts and tooltips widgets. It leaves out four that might seem to fit:

- extra/zoomable's frame enlarges a finished picture, and stops at its edges. Here the canvas is repainted at each scale, and the glass in the middle has to reach every edge, so it's built on extra/gestures.
- extra/gestures can tell a double tap on one element. Here the second click has to be caught wherever it lands, and after a dialog too, so ui/double_clicks.stet does that.
- Toasts go away by themselves, but what the page says about a mark is often an instruction. So that stays in a status line until the next one.
- extra/data_table is for columns that people sort and filter. "Your rivers" has one fixed order, and each line is one button, so it's a plain list with `row_height`.
