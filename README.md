# Where Lost Boots Go

Someone dropped a boot off the bridge, and it is still circling somewhere. You have a paper map of a generated river, and a glass that shows the living water under it. Read the foam, and mark every place where it stands still. Each dividing point inks the borders that run from it, each charted eddy gives up something lost, and the finished map shows which eddy holds the boot. If the clues tell you sooner, you can fish for it.

- **Move** by dragging or with the arrow keys, or click the paper to send the glass there.
- **Zoom** with the wheel, a pinch, or + and -. 0 shows the whole map.
- **Mark** by clicking in the glass, or press M to mark at its cross. A miss drops a leaf, which shows where that water goes.
- **Fish** with "Cast here" in a charted eddy's entry, or press C to cast at the cross. Each cast spends a hook, which you free by marking all of a pier's or a boulder's dividing points.
- **Hint**, or H, rings the nearest point that's left. Ask again, and the ring closes in.
- **Another river** offers 99,999 of them, in each of three lengths. The address names the river, and the browser keeps your marks and casts on each. Its list, "Your rivers", takes you back to any that you've searched.

It's written in Stet, whose pages are experimental. This one has been tried only in Chromium.

    stet run --watch    # serves it at http://127.0.0.1:8080, and needs Node 22.15 or later
    stet test           # needs Chromium too
    stet prove
    stet release        # writes the site to site/dist

Tabs share their notebooks, with one limit. All the logbooks are saved as one value, so if two tabs save within a fraction of a second, a mark or a cast may be lost, even on different rivers. So may a river's move to the top of the list.

## Fishing

- **One hook is snagged on each pier and each boulder.** Marking the last of that rock's dividing points frees it. You begin with none, and always hold those freed less those cast.
- **A cast spends one hook,** and is neither a mark nor a miss. It's refused, at no cost, for the first of these that applies: the boot is already up, the cross isn't in a charted eddy, that eddy is crossed off, or you hold no hook.
- **An empty cast** crosses off that eddy alone. The boot's eddy is never crossed off, and the map can be finished with every hook gone.
- **A cast into the boot's eddy** raises the boot. The notebook keeps the points marked, empty casts, misses and hints as they stood at that cast, and the map is still there to finish.
- **The boot is up** exactly when you've hooked it or finished the map. Until then, only clues and empty casts single out its eddy.
- **Casts are saved with the marks.** A logbook from before there was fishing holds the hooks that its marks have earned. "Start again" sinks the boot, forgets the casts and snags every hook again.

## Your rivers

- **A river is listed while its notebook has an entry,** and never twice. Misses and hints don't list it, and "Start again" takes it off. With no river to list, there's no heading either.
- **Each line says how that search stands today:** how many points are marked, where the boot was hooked, and whether the map is finished. It names the boot's eddy only once the boot is up.
- **The river with your latest new mark or cast comes first,** also after a reload. Visits, misses, hints, repeated marks and refused casts don't move a river. Those from before there was a list come last until you add to them, by number, and then short, medium, long.
- **Choosing a line** closes the dialog and opens that river. The open river's line says "You're here", and only closes the dialog. Neither looking nor choosing changes a notebook.
- **The list follows your other tabs,** even while it's open.
- **The dialog opens at once,** however long the list is, and "Set out" stays in reach. How each search stands fills in a moment later.

## How it works

The current is one function, which gives each place a level. Water runs along lines of equal level, and every shore is such a line. Foam, leaves, lost things and the pen that traces a border are all `Drifter`s, which only river/drifter.stet can move.

| In site/src | |
|-|-|
| river/ | The current, its still points, borders and eddies, and the generator |
| search/ | The logbook, the clues, fishing, the list of rivers, the camera, what's afloat and where the flag goes |
| paint/ | Drawing on the canvas |
| ui/ | The page's state and views |

## The rules

The generator proposes rivers at random, checks each, and throws away any that fails. So what's proved of every river is that none gets past those checks. That the generator ever finds one is only tested.

**Foam, borders and lost things follow the same current.** This is tested, not proved. On generated rivers, borders, tails of foam and lost things all go the way that the water does, and the things stay in their eddies. On the screen, specks move to where the current takes them, also after a change of river.

**Nothing passes through rock.** This is checked on every step: a drifter refuses a move that would end on land or cut through a rock. It's proved that:

- No step escapes that check.
- A line that passes it stays out of the rock all along its length, however the rock is tilted, to within a two-thousandth of its radius. That's for rocks with radii from 30 to 200, and places within 5,000 of the origin. That generated rivers fit those limits is only tested.
- Borders, the rims and circuits of eddies, and the finished map's streams have every point in the water, and no rock between one point and the next. This leaves out the straight joins from a border to the still points at its ends, and the piece that closes a rim. It's proved that a join is under 1.5 units long, and tested that these pieces stay off land.
- Specks, leaves and their tails start out like that, and stay so while they're given the same current. Lost things start and stay in the water.

A drifter that never moved would meet all of that, so it's tested that they slide round a rock and don't stick. A bank is checked only where a step ends. That no border cuts a bank in between is tested, and so is the room that a lost thing's picture needs.

**A mark is classed from the flow around it,** by counting how the flow turns on a small ring round the point. It's proved that each point of every river has the class which that count gives, and that a ring in which no water heads upstream is never classed. That the count gives the right class is tested against a textbook's determinant.

**No still point is overlooked.** This is checked for each river as it's made, and isn't proved. The points have to add up as the Poincaré–Hopf theorem says, and a census then rules out all water that's more than a unit from one of them. The census supposes a limit on how sharply the current changes, which is tested. Tests also look for still points by a different method.

**Each mark draws its own borders.** It's proved that each point has its own borders, which all begin at that point: four in open water, one on a shore, and none for a whirl. It's also proved that each whirl has just one eddy, whose rim goes round that whirl and no other point. Where the borders end, working out what a rim goes round, and the drawing are only tested.

**Each point has one entry, however often it's marked.** It's proved that a logbook never has a point twice, that a mark finds a point exactly when one is within reach, that marking a new point adds it and loses no other, that each miss is counted once until the map is finished and none after, and that the lists for the notebook have each marked point once, under its own class. It's also proved that the page only calls `start_again`, which rubs out the marks, after a yes in a dialog. Turning a click into a place, measuring distance, drawing those lists, and saving across reloads and tabs are tested.

**Every map can be finished.** It's proved that each point is on the map and clear of the bridge, and that a mark within 25.99 of it, of a reach of 26, finds that point and no other, whatever she has cast. It's proved too that until the map is finished, there's an unmarked point for a hint to ring. That the glass can be dragged to each point, and where the ring goes, are tested.

**She holds the hooks that she has freed, less those cast.** It's proved that a rock's hook is free exactly when the rock has points and all of them are marked, that a blank logbook holds none, and that no logbook holds fewer than none. It's proved that only a new point can gain her a hook, that a cast spends exactly one, and that neither a mark nor a cast can leave her with more casts than hooks freed. Which points belong to a rock, that every rock has some, drawing the hooks, and keeping the count across reloads and tabs are tested.

**A cast does what the rules of fishing say.** It's proved that a cast is refused for the first reason that applies and otherwise made, that a refusal changes nothing, and that a cast changes no mark, miss or hint. It's proved that an empty cast crosses off its own eddy and no other, and that hooking the boot records the figures of that moment, which no later mark, hint or cast changes. Working out what a rim encloses and whether an eddy is charted, the key, the buttons and the words are tested, and whole searches are compared with a plain model.

**The boot shows once it's hooked or the map is finished.** It's proved that a map is finished exactly when every point is marked, that the ink which raises the boot doesn't run until it's hooked or the map is finished, that no clue denies a trait of the boot's eddy, and that this eddy is never crossed off, whatever she casts. Working out an eddy's traits is only tested, against watching it. So is that each clue's words are true, that the clues together rule out all the other eddies, and that the boot does rise and is painted. No check covers everything else that might give its eddy away.

**Her rivers are listed once each, latest first.** It's proved that the list which is made from her saves has just the rivers whose logbooks have an entry, that it has none twice, and that it follows the saved order, and then number and length. It's proved that putting a river first leaves the others in their order. That only a new mark or a cast does so is tested. So are picking the right logbook for a redrawn river, dropping a line whose notebook turns out to be blank, keeping the order across reloads and tabs, and that looking and choosing change no notebook.

**A line agrees with its notebook.** It's proved that, given a river and its logbook, the count is that of the points marked, that the line says hooked or finished exactly when the notebook would, and that it names the boot's eddy only once the boot is up. Giving each line its own river and logbook, the words, and the dialog's fit on a phone are tested. How soon the dialog opens, and filling in the lines offline, were only tried by hand.

**The flag hides no mark or eddy.** This is tested, on a desktop and a phone, with the map seen whole and from close by. On a phone, pins can hem the boot's eddy in, and the flag's thin pole then passes behind a pin or across another eddy. That's about one long river in 500 when the phone is upright, and one in 50 on its side.

**Foam shows only near the view.** It's proved that after each frame every speck is in the glass, or in a fixed margin round it. The size of the glass, and that no foam is painted outside it, are tested.

**Saved marks stay where they were made.** This is tested, by pinning the place and class of every point on 41 rivers of each length. It's also tested that one damaged logbook spares the rest, and that marks are kept in the storage area that outlasts a crash. No test kills the browser.

Tests of generated rivers try a few hundred of them, and not all. Page tests read the notebook's text and the canvas's pixels. Nothing tests that the chimes are heard, or what they sound like.

## Decisions

- Where a stream strikes or leaves a rock, a pier or a bank, that's a dividing point too, and has to be marked.
- No border runs from a whirl, so marking one draws the circuits round it.
- An eddy's reach and side are those of its whirl.
- The boot's eddy is fixed when the river is made. The clues may single it out early, but the boot rises only when it's hooked, or at the last mark.
- A dividing point's entry names its reach, and each eddy whose rim it's on, once that eddy's whirl is marked. One mark may chart two eddies, and the status line then tells of both.
- The boot's flag stands where it hides no mark or eddy, and points to the boot's eddy from there.
- The mark that finishes the map says only that, even if it also frees a hook or charts an eddy.
- "Cast here" takes the view to that eddy, so that the cast is seen. An empty cast with C leaves the view where it is.
- A saved mark is a position in the river's list of points, and a saved cast is one in its list of eddies. A change to the generator therefore needs a new storage key.
- A version of the page from before fishing drops every cast when it saves, as it would after a rollback or in a tab that was never reloaded. The marks stay, so those hooks come back.
- The order of "Your rivers" is saved under a key of its own, so the logbooks are saved as they always were. A mark that's made in an earlier version of the page lists its river, but doesn't move it.
- To say how a search stands, the page has to make that river. A worker does so when the line is first drawn. Offline, the page does it itself, and stutters for a few seconds.
- A few rivers were once redrawn, and marks from before then aren't in their notebooks. That only shows once the river is made, so a river with no other marks is listed for a moment, and then goes.
- For half a second after a line is chosen, a click at the same spot does nothing, so that a double click can't mark the river.

## Stet's parts

The page uses the starter's look, icons, extra/gestures, the buttons of extra/zoomable, and the dialog, shortcuts and tooltips widgets. It leaves out three that might seem to fit:

- extra/zoomable's frame enlarges a finished picture, and stops at its edges. Here the canvas is repainted at each scale, and the glass in the middle has to reach every edge, so it's built on extra/gestures.
- Toasts go away by themselves, but what the page says about a mark is often an instruction. So that stays in a status line until the next one.
- extra/data_table is for columns that people sort and filter. "Your rivers" has one fixed order, and each line is one button, so it's a plain list with `row_height`.
