# A Ceiling of Hungry Stars

Four hundred and twenty glowworms hang sticky lines from a cave roof, and shine to draw midges up from the river. Each has one reserve of energy to share between its lamp, its silk and its crawling. A bright cluster draws more midges, but its members steal them from one another, so over a few minutes patches flare and scatter. Stars multiply where they're fed, and vanish where they starve. It's written in Stet, and needs a browser that has WebGPU.

- **Tap** to scatter a handful of 24 midges over the patch around that place. In a dark patch, that relights about two larvae in three.
- **Drag** to send a draft. Lines knot into lilac garlands, which are later cut away and fall into the river. A draft also carries adults off, to lay on other rock.
- **Hold a glowworm** for half a second, or press Watch, to read its accounts.
- **Feed,** on a larva's card, or `F`, sends one midge to that larva.
- **Scroll or pinch** to look closer, or press `+` and `-`. The arrow keys, two fingers or a drag with Shift move the view.
- **Zoom out** goes back to the widest view, and is dimmed while the view is there.
- **Without a pointer,** `M` releases midges in the view, `B` blows through it, and `N` goes through its glowworms.
- **Chart** names the constellations as they form, and **Hurry** runs time six times as fast. `?` lists the keys.

Each visit finds a new colony. An address such as `/?cave=7` always starts from the same one.

    stet run      # serves it at http://127.0.0.1:8080
    stet prove    # proves the claims
    stet test     # runs the tests, which takes up to 40 minutes, since the GPU is drawn in software

## The life cycle

- **Growth.** What a larva's reserve has no room for becomes growth, up to 1,000. Only the rest is spilled. Growth never pays for light, silk or crawling.
- **Pupa.** With full growth, a larva pupates at its next second, and hangs in place for 20 seconds. Its lamp is 3, paid from its reserve while that lasts, and draws midges.
- **Adult.** It then flies for 10 seconds, and spends, draws and eats nothing. In still air it settles on the roof within 100 of where it hung. Drafts carry it up to 300 more, and if that's off the roof, it settles at the nearest place on it.
- **Eggs.** There it lays three, on the roof within 40, and dies. They share its reserve and growth, and odd units go one each to the first laid. After 15 seconds each is a larva with that share, three stubs, a nature drawn by chance and no memory of a catch. Each takes the next number, and none is reused.
- **Starving.** A larva that has been dark for 60 seconds on end dies, and its growth is lost. Any meal restarts the count. No other stage starves.
- **Lines.** A larva that pupates or dies drops its lines, which catch nothing more. Its knots come undone, at the usual cost to the neighbor.
- **Room.** The cave holds 700 glowworms, counting each pupa or adult as three. A grown larva that would exceed that goes on as a larva until there's room. From the first second at which it finds none, its card says "Fully grown, and waiting for room", except while it's dark, since it can still starve. A colony can die out, and the page goes on.
- **What the viewer sees.** Pupae are hanging cases, adults pale gnats and eggs pearls, and the figures count each. The hold, `N`, Watch and the side marks cover the living at every stage, and the chart never joins the dead. A card follows one glowworm through its life. When that dies the ring goes, and the card stays and says how it ended.

## Feeding one larva

- **A press releases one midge,** meant for the watched larva. It starts inside the cave, 20 to 35 from the nearest of that larva's lines.
- **It heeds no lamp,** and flies to those lines, however they sway, shorten or move. In still air it gets there in half a second to two seconds, whether the larva is lit or dark.
- **It's a midge like any other:** it's drawn and counted, drafts push it, it lives as long, and it makes a meal of 260 for the owner of the first thread that it touches. So it looks for a way between the neighbors' lines, but can't pass through one. Where one closes the way, that neighbor gets the meal: about one press in a hundred in still air, one in fifteen while knots are left from a strong draft, and far more in a draft itself, even one of the cave's own.
- **It keeps to its larva** when the card is closed or another is watched. If that larva pupates or starves first, it flies on as an ordinary midge.
- **Only a living larva's card has the button.** Otherwise `F` does nothing. On a phone of 375 by 667, either way up, the button and the sums show without scrolling.
- **Feeding ends a pause,** and leaves the hint as it was. With 700 midges in the air it releases nothing, and the page says that the air is full.
- **A cave in which Feed is never used** runs exactly as it would without it.

## The rules

These are proved, apart from the parts that say otherwise. They share three limits:

- Most are about the cave's accounts: its whole numbers of energy, beads, places and midges. That the picture and the threads follow the accounts, and that the page takes 60 steps a second, is only tested.
- That a tap, a button or a key does the right thing, and only that, is only tested too.
- They don't rule out a crash. Some indexes and sums are only checked as the program runs.

The proved rules:

- **No energy appears or vanishes.** What a glowworm began with, plus 260 for each midge that it has eaten, is exactly its reserve and its growth, plus what it has spent on light, silk and crawling, plus what it spilled, lost or passed on. Across generations, what the founders began with, plus 260 for every meal, is exactly what the living hold, plus all that the living and the dead have spent, spilled or lost.
- **Every glowworm is accounted for.** The 420 founders, plus three eggs for each adult that has laid, are the living plus the dead. The living are never more than 700, even with each pupa or adult counted as three. Eggs take the next three numbers, and the dead keep theirs and never change again.
- **Each stage lasts and costs just what the life cycle says.** A larva starves at its 60th dark second. Otherwise, a grown one pupates at its first second with room. Eggs get the shares above, and spend and remember nothing until they hatch.
- **A card says that its larva is waiting for room exactly when it is:** from the first second at which it's grown and finds none, until it pupates or starves. While its reserve is empty, the card says that it's dark instead. This is proved of the words that are chosen for the card, and showing them is only tested.
- **An adult lays near where it hung.** It makes for a place within 100, is carried at most 300 from there, and settles at the nearest place on the roof. Its eggs are within 40 of that. That it's drafts that carry it, and that chance picks the place and the eggs' natures, is only tested.
- **Everything is paid for from the reserve.** Each second costs a larva exactly its lamp's brightness, plus 3 for each bead that it spins, plus the distance that it moves, across or down, whichever is more. It can't spend energy that it doesn't have, and gets nothing back for silk that it loses. Its growth pays for none of it.
- **Each glowworm lives one second in every 60 steps of the world.** In between it spends nothing, gains no silk and keeps its spot and its stage. Only a larva's very first second may be shorter.
- **An empty larva is dark,** and can't spin or move. After each second of its life, a larva is lit exactly if it has some energy left.
- **A midge feeds only the living larva whose thread it touches first.** Of the touches that were found, the earliest on a living larva's line wins. That larva gets the whole meal, up to a full reserve and then full growth, and no other glowworm changes. Finding the touches, and when each happened, is only tested.
- **Every midge is accounted for.** Each one that has hatched or been released is in the air, has got away, or has been exactly one meal. No more than 700 are in the air. One that has been eaten or has got away can't be caught.
- **Feeding a living larva adds exactly one midge,** meant for that larva, and changes no glowworm and no other midge. With 700 flying, or for any other glowworm, it changes nothing in the cave. The midge's steering keeps to that larva until it pupates or starves, and never switches to another. Where the midge starts and how it flies are only tested, and it doesn't always get there.
- **A larva judges a spot by its own catches.** No other larva's catch changes its memory. Until it pupates or starves, what it does depends only on itself and chance. A catch ends any journey, and it then stays put for as long as its patience lasts. It only sets out for somewhere within 70 of where it is, or within 20 of its last catch, across and down. It fishes for at least 20 seconds where it stops. That it ever sets out, or goes back, is only tested.
- **A knot that comes undone costs both owners silk,** and nothing else. The line whose tip was stuck is cut to its stub of 3 beads. The other loses at least half, or all but its stub, and lines outside the knots lose nothing. Each time that the knots are checked, any whose larva has pupated or died comes undone. That they're checked in every step, how they form and otherwise end, and that the other line loses no more than half, are only tested.
- **The card keeps off its glowworm's ring, and moves only when it has to.** It stays above the title and buttons, and shrinks if that's the only way to keep clear. A full-sized card stays put until it's in the way or no longer fits, and then goes where the most of it shows. One that has shrunk may grow back where it is. Measuring the ring and the window, and that the card is still large enough to read, are only tested.
- **Each larva, pupa and egg is on the roof,** and each line is from 3 to 26 beads long, so even a dark larva has something to fish with. Wherever that isn't proved, it's checked as the program runs.

These are only tested:

- A midge can't cross a thread without touching it, even if it's the thread that moves or turns. In three caves, one of them five minutes old, for 30 seconds of drafts and knots, every midge is compared with a slow model that tries every thread: none slips through, even just after its release, tangled lines catch, and the first thread's owner is fed. In a fourth, so are midges that are meant for one larva.
- A well-fed larva shines brighter. A hungry *beacon* turns up its lamp, a hungry *weaver* spins longer lines, and a larva that runs out of patience creeps away, which a *rover* does soonest. One that has strayed from its last catch heads back there one time in three.
- Midges are drawn by a cluster's combined glow, pupae included, and not by dark larvae or adults. In a whole cave, a cluster at its brightest catches over twice what it does at its dimmest, and over a quarter of those catches are thefts. More hatch when the colony is bright.
- A handful starts inside the cave, spread over the 70 around the tap, or around the nearest place to it that's in the cave. In the darkest patches of twenty caves it relights at least half of the dark larvae, and at least three wherever eight were dark, and no larva eats more than eight midges in five seconds.
- For every larva of a cave, even in a storm, a fed midge starts inside the cave and 20 to 35 from the nearest line. At three moments of still air in cave 7, at least 49 larvae in 50 get theirs, each in half a second to two seconds, and at two moments every dark larva does. Five in a second are on time too, and lamps make no difference. Among knots, a few take longer.
- Left alone for ten minutes, cave 7 has the same counts, meals, reserves and thefts as it had before there was Feed.
- Each thread hangs from its own larva, and comes to the length that its beads make it. A catch uses up the line that made it. Drafts knot neighbors' lines together, and what's cut from a knot falls at once and catches nothing more. So do the lines of a larva that pupates or dies, and a hatchling gets three new ones.
- In the middle of the roof, a draft that's sent as an adult takes off carries it 200 to 300 downwind, and one that's blown against a wall or over the river still lays on the roof. The adult is seen to fly all the way to where it lays.
- Left alone, each of the seven colonies that are tried keeps over 315 larvae shining for five minutes, and two of them keep over 280 for half an hour. Caves 1, 2 and 3 have 300 shining at every minute of ten, while at least 80 pupate and 60 starve in each, and cave 7 has for half an hour. In a colony that's wholly dark, stray midges relight over a quarter, and those that get none die. The world goes on when all have died.
- A sparse patch of cave 7 that's fed for five minutes has at least twice the larvae that it would have had.
- On a phone, either way up, the card follows a pupa until it has laid, with its sums and all of the cave's figures in sight. A starved larva's card is the same two minutes later. At 375 by 667 and 667 by 375, a hatchling's card shows its parent, both buttons and its sums, and a waiting larva's shows its buttons and sums too.
- Only a tap or a drag of one finger or the main button stirs the cave, and waving in one place doesn't change the wind in another. The keys reach the farthest larvae, and work whichever button has the focus.
- The picture shows lamps, bodies, cases, gnats, pearls, lines, midges, catches, tangles, falling silk, spray, ripples, reflections and the chart where the world has them, and the page's figures agree with the world's. Those tests run on Chromium's software GPU, so the frame rate on a real one hasn't been measured.

The owner has decided these. Except where a proof is named, those down to the quiet mark are only tested:

- **No button of the bar moves,** unless the window changes. So none ever comes or goes. That's only about the bar: a second tap where the card's close button was is a tap on the cave, and one where About was lands on the guide or its backdrop.
- **A tap always releases midges,** even right on a lamp.
- **A hold reads a larva.** A press that stays still for half a second, by mouse or finger and at any pace, watches the living glowworm that was nearest when it began, within 20 pixels, however that or the view has moved since. It works at any stage, doesn't wait for the lift, releases nothing, and doesn't end a pause. If none was that near, or that one has died, it takes the nearest within 20 pixels when the half second is up. If there's none then either, the lift releases midges as a tap does. A press that has become a drag or a pinch is never a hold. The hint names the hold until a larva has been watched.
- **One press does one thing:** it releases midges, watches a larva, blows, or moves the view. Whichever it does first, it does no other until every finger has lifted. A press that begins on the cave never presses a button, even one that has appeared under it.
- **No more than 700 midges fly.** When that cuts a release short, wholly or partly, the page says "The air is full of midges." until two seconds after the last such release, even with a card open, and marks it as a status for screen readers. The river's own hatching never brings it up. It's proved that a handful is 24 midges, or as many as fit, and that the cave knows when some didn't. Showing the notice is only tested.
- **The card's figures add up exactly.** It shows what a glowworm began with and the energy of its meals, against its reserve and growth, what it has spent and spilled, and once it's dead, what it lost or passed on. It's proved that the two columns have the same total. Showing them is only tested.
- **Another glowworm's card opens at its top,** however it's picked. While the card shows the same one, it stays where it was scrolled.
- **A quiet mark shows each side,** left or right, beyond which there are living glowworms out of view. The marks take no taps.
- **A line that's being hauled in still catches.**
- **Hardly any midges need get away.** Fewer than one in ten thousand does.
- **Darkness has no floor.** Nothing keeps any share of a colony alight.
- **A fed midge needn't arrive.** It doesn't fight drafts, even the cave's own, or get past knots, and a neighbor may take it.
- **At 568 by 320, the card's sums may need scrolling.**
- **Taps made while the GPU is away** take effect when it comes back.

Where the brief was silent: a tangled line still catches. If a midge touches two lines at the same instant, as nearly as F32s can tell, one of them gets all of it. No more than 40 gusts blow at once, and the one that's nearest its end makes way. A shortcut that's held acts once. On a small screen the card scrolls, with its sums first. It stays where it was when the window changes, unless it has to move.

Where the life cycle was silent:

- Its distances are straight lines. The nearest place on the arch can be a little farther from where an adult hung than the place that it was blown to.
- An adult goes along at half a draft's speed. The cave's own mild drafts carry it too, but its slow breathing counts as still air.
- A grown larva whose room comes in its 60th dark second starves.
- A hatchling lights its lamp at once, and starts out hungry. An egg's card doesn't give its nature.
- A catch is a theft only from a living larva, so a pupa loses nothing to its neighbors.
- The chart joins larvae and pupae, and lets go of an adult as it takes off.
- With no glowworm alive, Watch and `N` do nothing.
- The accounts of the dead are kept until the page is closed. They aren't moved or drawn, so they don't slow the world.

Where feeding was silent, these were chosen, and the owner has let them stand:

- A neighbor that catches a fed midge near its larva has stolen it, and both cards say so.
- A fed midge doesn't flutter. As for an adult, the cave's own mild drafts push it, but its slow breathing counts as still air. If it's blown away, it flies back.
- It starts where the way looks clearest, which in a crowd is often above the larva.
- Feed ends a pause even when the air is full, as a tap does.

## The code

It's all in site/src.

| Files | What they have |
|-|-|
| roof, larva, instinct, glowworm, colony | The rules, in whole numbers, with their claims. Other files can change a glowworm only through these. glowworm.stet has the life cycle. |
| world, founding, stars, flight, thread, silk, contact, midge, approach, swarm, air, tangles, ripples | What moves, sixty steps a second, on the CPU. Start with world.stet. |
| crossings.tests, catches.tests | The slow model of touches, and the whole world checked against it. |
| generations.tests, stages.tests | The life cycle in whole caves, and on the page. |
| feeding.tests, feed_button.tests | Feeding one larva in whole caves, and on the page. |
| waiting.tests | Waiting for room, in whole caves and on the page. |
| bar.tests, hold.tests | That the bar's buttons stay put, and which glowworm a hold picks when things move. |
| paint/ | The shaders. painter.stet has the passes. There are no images or meshes. |
| app, viewer, pointer, camera, controls, card, ledger, placement, guide, census, portrait, chart | The page, and what it tells the viewer. |

The page uses Stet's look, icons, dialog, tooltips, shortcuts and gestures. It leaves extra/zoomable, which scales markup and pans on a drag, because here the shaders redraw the cave at each zoom and a drag is a draft. It leaves toasts too, since the hint has to stay until it's been followed, and the notice of full air has to be renewed where toasts would pile up. And it leaves widgets/floating, whose box follows its anchor where the card has to stay still.
