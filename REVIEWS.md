# Reviews

## 2027-01-09, at 207841c

One bug was found. Glowworms are numbered as the page shows them, from 1.

### Bug: lifting a finger after a hold can press the card that has just opened

**Input.** On a touch screen of 375 by 667, open `/?cave=9` and pause at once. Press the right arrow once. Hold a finger at pixel (277, 290) for 0.6 seconds, which is 18 pixels below the lamp of larva 264, and lift it.

**The right answer.** Larva 264's card opens and stays open, with 50 midges in the air and the cave still paused. README.md says that a hold reaches 20 pixels, "releases nothing, and doesn't end a pause", and that "one press does one thing".

**What it did.** The card opened under the finger, and the lift pressed Feed. The pause ended, and larva 264 was sent a midge that nobody had asked for.

- It can close the card too. Leave out the arrow key and hold at (322, 289): the card opens, and is gone at the lift.
- At 375 by 553, `/?cave=11` with a hold at (260, 231) feeds larva 174, with no key but the pause.
- It was seen in real time in Chromium, with emulated touch and holds of 0.6 to 1.5 seconds. A page test shows it too: with `finger_down`, `wait(520ms)` and `finger_up` at (324, 288.5) in cave 9, the card closes. It wasn't tried on a real phone.
- It's rare, since the finger has to be where a button will appear. A hold right on the same lamp was fine.

### For the owner to decide

README.md or the last closing note owns up to each of these.

1. **Should Feed work in the cave's own drafts?** They come unasked every 75 seconds. At five moments of one in cave 7, from 6 to 33 larvae in 100 lost their midge. Leave cave 7 for 190 seconds, and feed dark larva 24, at (36, 112), once. A neighbor gets the midge, and it starves eight seconds later. On a phone, the only word of the loss is at the foot of the card, out of sight. Pressing once a second saved every starving larva that was tried.
2. **Should it work among knots?** In cave 7, send a draft to the right at 150 seconds. Ten seconds later no gust is left, but larvae 50, 366 and 397 each lose five midges out of five, and larva 200's takes 13 seconds, where the ticket says two.
3. **May a neighbor take it in still air?** Open cave 7, pause at once and feed larva 18: it loses the midge. Over whole caves that's 1 press in 100 or fewer, as README.md says. In a corner that had been crowded by tapping at (30, 30) for five minutes, it was 4 in 61.
4. **Does a phone of 568 by 320 count?** There the card's second sum needs scrolling. Twelve other sizes of phone, from 320 by 568 up, showed the button and both sums.

### What else was tried

- **Feeding** every larva of five caves at four ages, and of three crowded patches, and in two caves five and eight times in a row. With no draft or knots, every midge that reached its larva took half a second to two seconds, and every single press started 20 to 35 from the lines.
- **The proved rules, on the page.** The card's sums were equal for every glowworm in view after ten minutes of cave 7, whose counts of the living matched the ticket's, and through 400 random keys.
- **Hard use and long runs.** Three caves had 20 minutes each of storms, handfuls and feeding, with no panic, and energy and midges added up in every second. Cave 7 ran alone for three hours. In those, 1 to 3 midges in 10,000 got away, a little over README.md's "fewer than one", which hurts nobody.
- **The card** at every zoom, after Watch, and with sums of five digits. Keys with the guide open, and after the focused button has gone. Cave numbers that are negative, huge or not numbers.
