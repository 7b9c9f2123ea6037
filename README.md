# Where Lost Boots Go

Someone dropped a boot off the bridge, and it is still circling somewhere. You have a paper map of a generated river, and a glass that shows the living water under it. Read the foam, and mark every place where it stands still. Each dividing point inks the borders that run from it, each charted eddy gives up something lost, and the finished map shows which eddy holds the boot.

- **Move** by dragging or with the arrow keys, or click the paper to send the glass there.
- **Zoom** with the wheel, a pinch, or + and -. 0 shows the whole map.
- **Mark** by clicking in the glass, or press M to mark at its cross. A miss drops a leaf, which shows where that water goes.
- **Hint**, or H, rings the nearest point that's left. Ask again, and the ring closes in.
- **Another river** offers 99,999 of them, in each of three lengths. The address names the river, and the browser keeps your marks on each.

It's written in Stet, whose pages are experimental. This one has been tried only in Chromium.

    stet run --watch    # serves it at http://127.0.0.1:8080, and needs Node 22.15 or later
    stet test           # needs Chromium too
    stet prove
    stet release        # writes the site to site/dist

## How it works

The current is one function, which gives each place a level. Water runs along lines of equal level, and every shore is such a line. Foam, leaves, lost things and the pen that traces a border are all `Drifter`s, which only river/drifter.stet can move.

| In site/src | |
|-|-|
| river/ | The current, its still points, borders and eddies, and the generator |
| search/ | The logbook, the clues, the camera and what's afloat |
| paint/ | Drawing on the canvas |
| ui/ | The page's state and views |

## The rules

**Foam, borders and lost things follow the same current.** This is tested, not proved. A drifter's step goes the way that the water does, so does each piece of each border, and lost things stay in their eddies.

**Nothing passes through rock.** This is checked on every step: a drifter refuses a move that would end on land or cut through a rock. It's proved that no step escapes that check. The geometry of the check is only tested, and so is the fact that drifters slide round a rock and don't stick. The few units that join a border to its dividing point, and the tails of foam, are drawn as straight lines, and are only tested too.

**A mark is classed from the flow around it,** by counting how the flow turns on a small ring round the point. It's proved that each still point has the class which that count gives, and that a ring in which no water heads upstream is never classed. That the count gives the right class is tested against a textbook's determinant. That no point is overlooked isn't proved. The generator throws away any river whose points don't add up as the Poincaré–Hopf theorem says they must, though a missed whirl and a missed dividing point could cancel.

**Each point has one entry, however often it's marked.** It's proved that a logbook never has a point twice, that a mark finds a point exactly when one is within reach, that recording a new point adds it and loses no other, and that the lists for the notebook have each marked point once, under its own class. Turning a click into a place, measuring the reach, drawing those lists, and saving across reloads and tabs are tested.

**The finished map shows the boot.** It's proved that a map is finished exactly when every point is marked, that no clue denies a trait of the boot's eddy, and that this eddy is never ruled out. Working out an eddy's traits is only tested, as is that the clues together rule out all the others.

**Foam shows only near the view.** It's proved that after each frame every speck is in the glass, or in a fixed margin round it. The size of the glass, and that no foam is painted outside it, are tested.

Tests of generated rivers try a few hundred of them, and not all. Page tests read the notebook's text and the canvas's pixels. Nothing tests what the chimes sound like.

## Decisions

- Where a stream strikes or leaves a rock, a pier or a bank, that's a dividing point too, and has to be marked.
- No border runs from a whirl, so marking one draws the circuits round it.
- The boot's eddy is fixed when the river is made. The clues may single it out early, but the boot rises only at the last mark.
- A saved mark is a position in the river's list of points. A change to the generator therefore needs a new storage key.
- If two tabs save within a few milliseconds of each other, the browser may lose one of the marks.

## Stet's parts

The page uses the starter's look, icons, extra/gestures, the buttons of extra/zoomable, and the dialog, shortcuts and tooltips widgets. It leaves out two that might seem to fit:

- extra/zoomable's frame enlarges a finished picture, and stops at its edges. Here the canvas is repainted at each scale, and the glass in the middle has to reach every edge, so it's built on extra/gestures.
- Toasts go away by themselves, but what the page says about a mark is often an instruction. So that stays in a status line until the next one.
