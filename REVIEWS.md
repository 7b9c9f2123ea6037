# Reviews

## 2027-01-08, of 05b894e

Two small bugs, both in the controls. The rivers, the fishing and the list gave no wrong answer.

### What was tried

- **The built page, in headless Chromium,** by mouse, touch and keyboard, on screens from 320 by 568 to 1280 by 800. That included a whole search of long river 99999 with casts, repeated marks, double clicks, held keys, keys pressed in a dialog, and odd addresses. No real phone was tried.
- **Saving:** reloads, two tabs, starting again in another tab, full storage, a save cut short, and a browser that was killed 1.5 s after a mark. The marks outlasted the kill, and full storage is reported.
- **The list,** with up to 2,000 long rivers, online and offline. It opened in about 0.15 s, and its lines filled in within 3.5 s online and 6.5 s offline.
- **30,000 rivers,** numbers 1 to 5000 and 95000 to 99999 in each length, through a native caller. On each, every point could be marked, every hook was freed, every border ended at a point or the map's edge, the lost things were in their eddies after 30 s, and the clues left just the boot's eddy.

### Bugs

**1. A double click on a dialog's button also marks the river behind it.**

- Input: in a window of 1280 by 800, on short river 1, free a hook and chart The Slow Waltz, with four marks and no miss. Open "Another river", and double click "Stay here", with the clicks 150 ms apart. Then choose "Cast here".
- Right answer: "0 misses", since she never clicked the water. README.md already has this rule for a line in the same dialog.
- What it did: it said "The water runs on there", and saved a miss. The ending then read "after 0 empty casts, 1 miss and 0 hints". Only rubbing out the whole river takes a miss away.
- The same happens with "Set out" (try short river 2, which then begins with a miss), with "Cancel" in "Start this river again?", and with a double tap on "Stay here" on a phone of 844 by 390.

**2. On a small phone, "Zoom in" covers the Sound button.**

- Input: on a touch screen of 320 by 568, or 568 by 320, tap the middle of where Sound is, to the right of "How to search".
- Right answer: the button can be seen, and the tap turns the chimes off. They're on at first, and the page has no other switch.
- What it did: the sound stayed on, and "Zoom in" is what lies under the finger. Upright, Sound runs from x = 191 to 235 and "Zoom in" from 196 to 232, so only slivers show. They just clear each other at 360 wide.

### For the owner to decide

- **Is it all right that two tabs can lose each other's saves?** README.md says that they can. Two tabs on different rivers each made 15 misses. With their clicks 50 ms apart, 19 of the 30 were kept, and nothing warned of it. At 300 ms, all were kept. Marks and casts are saved in the same way, though one person would hardly be that quick.
- **Should she be told when a save can't be read?** With the saved logbooks cut short, the river opened blank and without a word, though its own logbook was whole. Her next mark replaced them all. The old text stays under "logbooks.unread", which the page never offers her.
- **Should she be told that her river was redrawn?** With only old marks on short river 18958, its line shows for a moment and goes, as README.md says, and the notebook is blank with no explanation. If that was the only line, the dialog narrows, and "Set out" jumps 185 pixels.
- **Should starting again in one tab clear another's hint?** Take two hints, mark that point, and start again in a second tab. The first tab's notebook empties, but its tight ring comes back at no cost, and its status line still tells of the mark.
