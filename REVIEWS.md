# Reviews

## 2027-01-08, of 05b894e

Two small bugs, both in the controls. The rivers, the fishing and the list gave no wrong answer.

### What was tried

- **The built page, in headless Chromium,** by mouse, touch and keyboard, on screens from 320 by 568 to 1280 by 800. That included a whole search of long river 99999 with casts, repeated marks, double clicks, held keys, keys pressed in a dialog, and odd addresses. No real phone was tried.
- **Saving:** reloads, two tabs, starting again in another tab, full storage, a save cut short, and a browser that was killed 1.5 s after a mark. The marks outlasted the kill, and full storage is reported.
- **The list,** with up to 2,000 long rivers, online and offline. It opened in about 0.15 s, and its lines filled in within 3.5 s online and 6.5 s offline.
- **30,000 rivers,** numbers 1 to 5000 and 95000 to 99999 in each length, through a native caller. On each, every point could be marked, every hook was freed, every border ended at a point or the map's edge, the lost things were in their eddies after 30 s, and the clues left just the boot's eddy.

### Bugs

**1. A double click on a dialog's button also marks the river behind it.**

- Input: in a window of 1280 by 800, on short river 1, free a hook and chart The Slow Waltz, with four marks and no miss. Open "Another river", and double click "Stay here", with the clicks 150 ms apart. Then choose "Cast here".
- Right answer: "0 misses", since she never clicked the water. README.md already has this rule for a line in the same dialog.
- What it did: it said "The water runs on there", and saved a miss. The ending then read "after 0 empty casts, 1 miss and 0 hints". Only rubbing out the whole river takes a miss away.
- The same happens with "Set out" (try short river 2, which then begins with a miss), with "Cancel" in "Start this river again?", and with a double tap on "Stay here" on a phone of 844 by 390.

**2. On a small phone, "Zoom in" covers the Sound button.**

- Input: on a touch screen of 320 by 568, or 568 by 320, tap the middle of where Sound is, to the right of "How to search".
- Right answer: the button can be seen, and the tap turns the chimes off. They're on at first, and the page has no other switch.
- What it did: the sound stayed on, and "Zoom in" is what lies under the finger. Upright, Sound runs from x = 191 to 235 and "Zoom in" from 196 to 232, so only slivers show. They just clear each other at 360 wide.

### For the owner to decide

- **Is it all right that two tabs can lose each other's saves?** README.md says that they can. Two tabs on different rivers each made 15 misses. With their clicks 50 ms apart, 19 of the 30 were kept, and nothing warned of it. At 300 ms, all were kept. Marks and casts are saved in the same way, though one person would hardly be that quick.
- **Should she be told when a save can't be read?** With the saved logbooks cut short, the river opened blank and without a word, though its own logbook was whole. Her next mark replaced them all. The old text stays under "logbooks.unread", which the page never offers her.
- **Should she be told that her river was redrawn?** With only old marks on short river 18958, its line shows for a moment and goes, as README.md says, and the notebook is blank with no explanation. If that was the only line, the dialog narrows, and "Set out" jumps 185 pixels.
- **Should starting again in one tab clear another's hint?** Take two hints, mark that point, and start again in a second tab. The first tab's notebook empties, but its tight ring comes back at no cost, and its status line still tells of the mark.

## 2027-01-08, of 134c246

A second review, which looked where the first didn't. Two more bugs: one loses marks after a crash, in a narrow window, and the other saves a stray miss. The code hasn't changed since the first review, so its two bugs are still open too.

### What was tried

- **Saving, in the built page in headless Chromium:** a killed browser with a click as the page reopens, a frozen tab, a tab that came back from the back-forward cache, a tab closed straight after a mark, storage blocked altogether, and the version from before fishing beside this one.
- **Controls:** Ctrl with M or H, the other mouse buttons, pinches and two-finger taps, odd river numbers such as "1,000" and "١٢", Tab through a list of 101 rivers, dark mode, large text, turning a phone, and a window of 11,520 by 6,000. No real phone was tried.
- **About 700 random moves,** mixing marks, casts, hints, zooms, resizes, Back, reloads and starting again. Nothing panicked, and the notebook's counts and catch agreed with the save after each.
- **30,000 other rivers,** every ninth number from 5001 to 94992 in each length, through a native caller. No border was found inside an eddy's rim, each rim kept close to its borders, every rock had at least two dividing points, and the clues left just the boot's eddy. On 900 rivers, the boot and the lost things were still in their eddies after an hour's drifting.

### Bugs

**1. After a crash, a click while the page is opening loses the latest marks for good.**

- Input: in a new profile at 1280 by 800, mark one point on long river 4242, and wait 9 s. Mark four more there, and then two on short river 1. Wait 20 s, and kill the browser with SIGKILL. Start it again, open `?river=4242&length=long`, and 0.4 s later click at (480, 300), where the glass appears.
- Right answer: five marks on river 4242 and two on river 1, with at most a miss added. README.md says that the browser keeps her marks, in storage that outlasts a crash. With no click, or a click at 0.7 s or later, all seven came back.
- What it did: river 4242 had one mark and a miss, and river 1's logbook was gone. Nothing warned of it, and a reload didn't bring them back.
- Each of five clicks from 0.2 to 0.6 s did this, even those made while the page was still blank. With the processor slowed four times, so did each of four from 1 to 2.5 s.

**2. With the whole map in view, a double click on the paper saves a miss.**

- Input: at 1280 by 800, on short river 1, press 0 and let the view settle. Double click at (680, 400), with the clicks 150 ms apart. That's on the paper, about 90 pixels outside the glass.
- Right answer: the glass goes there, and there's no miss. README.md says that a click on the paper sends the glass there, and that marks are made in the glass. A single click does just that.
- What it did: the view moved, and a miss was saved too. Only rubbing out the whole river takes it away.
- On a phone of 390 by 844, a double tap did the same at 90, 130 and 170 pixels to the right of the cross, where the glass's radius is 54. No dialog is involved, unlike in the first review's bug 1.

### For the owner to decide

- **Is it all right that a rollback un-hooks the boot?** README.md names this gap. With the boot hooked on short river 1, the page of 5e63873 was served again, and one miss was made on river 2. River 1's cast and its figures were gone, without a word. But an old tab that was never reloaded did no harm, though README.md says that it would: its save was refused, with a notice.
- **Should a click on water that she can't see count as a miss?** A click on the bridge's deck saves one, and says "The water runs on there". So does a tap on the status line where it lies over the glass, as on short river 2 at 375 by 553. A click on dry land costs nothing.
- **Should the page fit large text on a phone?** At 375 by 667 with the browser's text at 24 pixels, "Stay here" and "Set out" cover the river number's field until she scrolls the form.
- **Should "Show all" look disabled while part of the map is off the screen?** It does once she has zoomed right out by wheel or pinch. Pressing it still works.
