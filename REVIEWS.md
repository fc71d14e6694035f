# Reviews

## 2027-01-09, at 207841c

One bug was found. Glowworms are numbered as the page shows them, from 1.

### Bug: lifting a finger after a hold can press the card that has just opened

**Input.** On a touch screen of 375 by 667, open `/?cave=9` and pause at once. Press the right arrow once. Hold a finger at pixel (277, 290) for 0.6 seconds, which is 18 pixels below the lamp of larva 264, and lift it.

**The right answer.** Larva 264's card opens and stays open, with 50 midges in the air and the cave still paused. README.md says that a hold reaches 20 pixels, "releases nothing, and doesn't end a pause", and that "one press does one thing".

**What it did.** The card opened under the finger, and the lift pressed Feed. The pause ended, and larva 264 was sent a midge that nobody had asked for.

- It can close the card too. Leave out the arrow key and hold at (322, 289): the card opens, and is gone at the lift.
- At 375 by 553, `/?cave=11` with a hold at (260, 231) feeds larva 174, with no key but the pause.
- It was seen in real time in Chromium, with emulated touch and holds of 0.6 to 1.5 seconds. A page test shows it too: with `finger_down`, `wait(520ms)` and `finger_up` at (324, 288.5) in cave 9, the card closes. It wasn't tried on a real phone.
- It's rare, since the finger has to be where a button will appear. A hold right on the same lamp was fine.

### For the owner to decide

README.md or the last closing note owns up to each of these.

1. **Should Feed work in the cave's own drafts?** They come unasked every 75 seconds. At five moments of one in cave 7, from 6 to 33 larvae in 100 lost their midge. Leave cave 7 for 190 seconds, and feed dark larva 24, at (36, 112), once. A neighbor gets the midge, and it starves eight seconds later. On a phone, the only word of the loss is at the foot of the card, out of sight. Pressing once a second saved every starving larva that was tried.
2. **Should it work among knots?** In cave 7, send a draft to the right at 150 seconds. Ten seconds later no gust is left, but larvae 50, 366 and 397 each lose five midges out of five, and larva 200's takes 13 seconds, where the ticket says two.
3. **May a neighbor take it in still air?** Open cave 7, pause at once and feed larva 18: it loses the midge. Over whole caves that's 1 press in 100 or fewer, as README.md says. In a corner that had been crowded by tapping at (30, 30) for five minutes, it was 4 in 61.
4. **Does a phone of 568 by 320 count?** There the card's second sum needs scrolling. Twelve other sizes of phone, from 320 by 568 up, showed the button and both sums.

### What else was tried

- **Feeding** every larva of five caves at four ages, and of three crowded patches, and in two caves five and eight times in a row. With no draft or knots, every midge that reached its larva took half a second to two seconds, and every single press started 20 to 35 from the lines.
- **The proved rules, on the page.** The card's sums were equal for every glowworm in view after ten minutes of cave 7, whose counts of the living matched the ticket's, and through 400 random keys.
- **Hard use and long runs.** Three caves had 20 minutes each of storms, handfuls and feeding, with no panic, and energy and midges added up in every second. Cave 7 ran alone for three hours. In those, 1 to 3 midges in 10,000 got away, a little over README.md's "fewer than one", which hurts nobody.
- **The card** at every zoom, after Watch, and with sums of five digits. Keys with the guide open, and after the focused button has gone. Cave numbers that are negative, huge or not numbers.

## 2027-01-09, at 7e555a2

This review looked where the one above didn't, and found three more bugs. The code hasn't changed since that one, so its bug and its questions stand. Each bug here was seen in a page test, and in real time in Chromium with its drawing turned off. Touch was emulated, and no real phone was tried.

### Bug 1: on a phone, a second tap on Watch sends a draft through the whole cave

**Input.** On a touch screen of 375 by 667, open `/?cave=7` and pause. Tap Watch at pixel (148, 629), which is on its eye. A second later, tap the same pixel to see another larva.

**The right answer.** Another glowworm's card, with the cave still paused and no tangles. That's what two taps do at 844 by 390, or on a desktop. The viewer only asked to look.

**What it did.** The first tap moved the buttons 18 pixels to the right, which is half a button, so the second pressed Draft. The pause ended, and five seconds later there were 369 tangles. Each costs its larvae silk, and there's no undoing it.

- Any tap on the left half of Watch does it, from the widest view, which is how the page opens. Taps at 140, 146 and 150 across sent a draft, and those at 153 and 160 didn't.
- It also happened at 390 by 844 and 667 by 375. The buttons moved as far at every width that was tried from 320 to 667, and didn't move at any from 705 up.

### Bug 2: a hold on a creeping larva releases midges, or opens a neighbor's card

**Input.** In a window of 1760 by 1000, open `/?cave=7` and pause at once. Point at the lamp of larva 2, at pixel (329, 380), and scroll all the way in. Press `P`, hold the button still for 0.6 seconds, and lift it.

**The right answer.** Larva 2's card, and no midges. The guide says "Press on any glowworm and hold still for half a second to read its accounts", and README.md says that a hold works "at any pace". A hold that begins on an adult does watch it, though it moves much faster.

**What it did.** No card opened, and the lift released 24 midges.

- With Hurry it needs no zoom. Open the same cave and pause, point at larva 11's lamp at (1549, 445), press `H` and hold: the card is larva 308's. A hold on larva 39, at (296, 426), gives 271's. These two were seen only in a page test, since this machine couldn't hurry at full speed.
- Going by the lamps' places two minutes into cave 7, in a window 1,080 high, a hold right on the lamp would miss 6 of the 432 living at the closest zoom. With Hurry it would miss 17 at Watch's zoom, and 7 in the widest view. At that moment 12 larvae were creeping.

### Bug 3: on a phone, the next glowworm's card opens with its name, buttons and sums out of sight

**Input.** At 375 by 667 or 667 by 375, open `/?cave=7` and tap Watch. Scroll the card to its foot, which is the only way to read its thefts and its nature. Tap Watch again.

**The right answer.** The new glowworm's card, from its top. The ticket says that on a phone "the button and the card's sums show without scrolling", and README.md that the card scrolls "with its sums first".

**What it did.** The new card was already scrolled down by over 100 pixels. Its number, its Feed and close buttons, and the top of both sums were hidden, so nothing on it said whose it was. It stayed so for each of three more larvae. Scrolling back up mends it, so it's the least of the three.

### For the owner to decide

5. **Should the page say when the cave is full?** Release a handful a second across cave 7 for two minutes, and all 700 places are taken, with 139 grown larvae waiting. Ten larvae that were then given Feed every ten seconds took from 4 to 11 minutes to pupate. With no more feeding, the queue took over 15 minutes to clear, and 37 of the 139 starved in it. That follows the rule on room. But the ticket wants to "raise it until it pupates", and neither the card nor the figures have any word for a full cave.
6. **Should taps count while the GPU is away?** Pause cave 7, and take the GPU away for 20 seconds. Ten taps on "This page needs WebGPU." seem to do nothing. When it comes back, they release 240 midges at once and end the pause.

### What else was tried

- **The life cycle and the chart,** in five caves for 12 to 60 minutes each: left alone, fed until full, with a draft every two seconds, blown against one wall, and blown up and down. There was no panic. Each larva had three threads, no cave took more than 700 places when it was counted, and every living glowworm's sums were equal. Adults were seen where they laid, at most 402 from where they hung. The chart never joined the dead, or used a lamp or a name twice. No colony died out, so the page wasn't seen with an empty cave.
- **A crash of Chromium's GPU process.** The same cave came back, with its card and its pause, and was drawn again.
- **The view and the pointer.** Windows from 1 by 1 to 5120 by 1440, a pinch that starts with both fingers on one pixel, a third finger, huge turns of the wheel, and both mouse buttons at once did no harm.
- **Keys.** `M` works with Caps Lock, and is left alone with Ctrl. It does nothing on a Russian layout.
