# A Ceiling of Hungry Stars

This is a living picture of a glowworm cave, to watch and to meddle with. Four hundred and twenty larvae hang sticky lines from the roof, and shine to draw midges up from the river. Each has one reserve of energy to share between its lamp, its silk and its crawling. A bright cluster draws more midges, but its members steal them from one another, so patches flare and scatter over a few minutes. Stars multiply where they're fed, and vanish where they starve.

## Running it

It's written in Stet, and needs a browser that has WebGPU.

    stet run      # serves it at http://127.0.0.1:8080
    stet prove    # proves the claims, in about a minute
    stet test     # runs the tests, in up to 40 minutes, since the GPU is drawn in software

Each visit finds a new colony, unless the address names one, as `/?cave=7` does. You can also look into a cave without a browser. This counts what cave 7 opens with:

    $ stet eval site/src/census.stet 'Census(World(7))'
    Census(World(7)) => Census { shining: 420, dark: 0, pupae: 0, adults: 0, eggs: 0, midges: 50, tangles: 0 }

## Playing with it

To get to know it, open http://127.0.0.1:8080/?cave=7 and press `W`. The view flies in to a larva, and a card shows its accounts. Press `F` to send it a midge, and watch its reserve rise. Then press `0` to see the whole cave again, and `D` to send a draft through it.

| To do this | Use the pointer or a button | Or press |
|-|-|-|
| Release a handful of midges | Tap the cave, or press Midges. | `M` |
| Blow on one patch | Drag across it. | `B` |
| Send a draft through the whole cave | Press Draft. | `D` |
| Read a glowworm's card | Hold it for half a second, or press Watch. | `W`, or `N` for the next in view |
| Feed the larva that you're watching | Press Feed on its card. | `F` |
| Close the card | Press its cross. | `Escape` |
| Look closer | Scroll or pinch. | `+` and `-` |
| Move the view | Drag with two fingers, or with Shift. | The arrow keys |
| Go back to the widest view | Press Zoom out. | `0` |
| Name the constellations | Press Chart. | `C` |
| Hurry or pause | Press Hurry or Pause. | `H` or `P` |
| Read the guide | Press About. | `?` |

## The rules

Each subject below says which of its rules are proved, and which are only tested. A rule that comes after those lists is neither. The proofs have three limits:

- Most are about the cave's accounts, which are its whole numbers of energy, beads, places and midges. That the threads and the picture follow the accounts is only tested.
- None says what a press does, or what the page draws.
- They don't rule out a crash, since some indexes and sums are only checked as the program runs.

### Energy

These are proved:

- **No energy appears or vanishes.** What a glowworm began with, plus 260 for each meal, is exactly what it holds, plus what it has spent, spilled, lost or passed on. The same holds for the whole colony across generations, starting from what the founders had.
- **A meal fills the reserve first,** up to 1,000. What's left over becomes growth, up to 1,000, and only the rest is spilled.
- **Everything is paid for from the reserve,** and never from growth. Each second costs a larva its lamp's brightness, plus 3 for each bead that it spins, plus the distance that it moves, across or down, whichever is more. It can't spend what it doesn't have, and gets nothing back for silk that it loses.
- **An empty larva is dark,** and can't spin or move. After each of its seconds, a larva is lit exactly if it has energy left.
- **A glowworm lives one second in every 60 steps of the world.** In between, it spends nothing, gains no silk, and keeps its spot and its stage. Only a larva's very first second may be shorter.

### What a larva does

These are proved:

- **A larva judges a spot by its own catches.** No other larva's catch changes its memory, and until it pupates or starves, what it does depends only on itself and chance.
- **A catch ends any journey,** and the larva then stays for as long as its patience lasts. It only sets out for somewhere within 70 of where it is, or within 20 of its last catch, across and down. It fishes for at least 20 seconds where it stops.
- **Each larva, pupa and egg is on the roof,** and each line is from 3 to 26 beads long, so even a dark larva has a stub to fish with. Wherever that isn't proved, it's checked as the program runs.

These are only tested:

- A well-fed larva shines brighter. A hungry *beacon* turns up its lamp, and a hungry *weaver* spins longer lines.
- A larva that runs out of patience creeps away, which a *rover* does soonest. One that has strayed from its last catch heads back there one time in three.

### The life cycle

Distances here are straight lines. These are proved:

- **A larva with full growth pupates** at its first second with room, and hangs in place for 20 seconds. Its lamp is 3, paid from its reserve while that lasts.
- **The adult flies for 10 seconds,** and spends and eats nothing. It makes for a place within 100 of where it hung, and is carried at most 300 from there. It settles at the nearest place on the roof, which on the arch can be a little farther from where it hung.
- **It lays three eggs within 40, and dies.** They share its reserve and its growth, and odd units go one each to the first laid. An egg spends nothing. After 15 seconds it's a larva, with that share, three stubs and no memory of a catch.
- **A larva starves at its 60th dark second on end,** even if room to pupate comes just then, and its growth is lost. Any meal restarts the count. No other stage starves.
- **The cave holds 700 glowworms,** counting each pupa or adult as three. A grown larva that would exceed that goes on as a larva until there's room.
- **Every glowworm is accounted for.** The 420 founders, plus three eggs for each adult that has laid, are the living plus the dead. Eggs take the next three numbers, and the dead keep theirs and never change again.

These are only tested:

- Chance picks the place that an adult makes for, and its eggs' natures. A hatchling lights its lamp at once, and starts out hungry.
- A draft that's sent as an adult takes off, in the middle of the roof, carries it 200 to 300 downwind. It's seen to fly all the way to where it lays, even if it's blown against a wall or over the river.
- Nothing keeps any share of a colony alight, and the world goes on when all have died. In a colony that's wholly dark, stray midges relight over a quarter, and those that get none die.
- Left alone, seven colonies each keep over 315 larvae shining for five minutes, and two of them keep over 280 for half an hour. Caves 1, 2 and 3 have 300 shining at every minute of ten, while at least 80 pupate and 60 starve in each. Cave 7 has 300 for half an hour.
- A sparse patch of cave 7 that's fed for five minutes has at least twice the larvae that it would have had.

An adult goes along at half a draft's speed. The accounts of the dead are kept until the page is closed. They aren't moved or drawn, so they don't slow the world.

### Midges

These are proved:

- **A midge feeds only the living larva whose thread it touches first.** Of the touches that were found, the earliest wins. That larva gets the whole meal, even in a tie, and no other glowworm changes. Finding the touches is only tested.
- **Every midge is accounted for.** Each one that has risen or been released is in the air, has got away, or has been exactly one meal. One that has been eaten or has got away can't be caught.
- **No more than 700 midges fly.** A handful is 24 midges, or as many as fit, and the cave knows when some didn't.

These are only tested:

- A midge can't cross a thread without touching it, even if it's the thread that moves. A line that's tangled or being hauled in still catches. In four caves, among drafts and knots, every midge is compared with a slow model that tries every thread.
- A catch uses up the line that made it. It's a theft if the midge had nearly reached another living larva.
- Midges are drawn by a cluster's combined glow, pupae included, and not by dark larvae or adults. A cluster at its brightest catches over twice what it does at its dimmest, and over a quarter of those catches are thefts. More midges rise when the colony is bright.
- A midge gets away after 26 seconds, but in a thriving colony hardly any last that long. In the two caves where it's counted, one left alone and one heavily fed, fewer than one in a thousand does. Heavy feeding can let a few in ten thousand go.
- A handful starts inside the cave, spread over the 70 around the tap, or around the nearest place to it that's in the cave. In the darkest patches of twenty caves it relights at least half of the dark larvae, and at least three wherever eight were dark. No larva there eats more than eight midges in five seconds.

A pupa loses nothing to its neighbors, since only a larva can be stolen from.

### Feeding one larva

These are proved:

- **Feeding a living larva adds exactly one midge,** meant for that larva, and changes no glowworm and no other midge. With 700 flying, or for any other glowworm, it changes nothing in the cave.
- **The midge keeps to that larva** until it pupates or starves, and never switches to another.

These are only tested:

- Only a living larva's card has the button, and otherwise `F` does nothing. The midge flies on when the card is closed or another is watched, and it becomes an ordinary midge if its larva pupates or starves first.
- It starts inside the cave, 20 to 35 from the nearest of the larva's lines, even in a storm.
- It heeds no lamp, but flies to those lines however they sway, shorten or move. At three moments of still air in cave 7, at least 49 larvae in 50 get theirs, each in half a second to two seconds, and at two moments every dark larva does. Five in a second are on time too.
- In all else it's a midge like any other, so it needn't arrive. It's drawn and counted, and lives as long. It doesn't fight drafts, though it flies back once they've passed. It looks for a way between the neighbors' lines, but one that it touches gets the meal, and both cards count the theft.

It starts where the way looks clearest, which in a crowd is often above the larva, and it doesn't flutter. A neighbor takes about one in a hundred in still air, and far more in a draft. While knots are left from a strong draft, neighbors take about one in fifteen, and a few of the rest are late.

### Drafts, knots and threads

These are proved:

- **A knot that comes undone costs both owners silk,** and nothing else. The line whose tip was stuck is cut to its stub. The other loses at least half, or all but its stub, and lines outside the knots lose nothing.
- **No knot outlasts its larvae.** Each time that the knots are checked, any whose larva has pupated or died comes undone, at that same cost.

These are only tested:

- Each thread hangs from its own larva, and comes to the length that its beads make it.
- Drafts knot neighbors' lines into lilac garlands. The knots are checked in every step, and come undone when they tear or their time is up. The line that held the other's tip loses no more than half.
- What's cut from a knot falls to the river at once, and catches nothing more. So do the lines of a larva that pupates or dies.
- `B` and Draft share one wind, which comes from each side in turn. The cave also sends a mild draft of its own every 75 seconds.
- Waving in one place doesn't change the wind in another. No more than 40 gusts blow at once, and the one that's nearest its end makes way.

The cave's own drafts push adults and fed midges as any draft does, but its slow breathing counts as still air for them.

### Presses and keys

These are only tested:

- **One press does one thing:** it releases midges, watches a glowworm, blows, or moves the view. Whichever it does first, it does no other until every finger has lifted. Only a tap or a drag of one finger or the main button stirs the cave.
- **A tap always releases midges,** even right on a lamp.
- **A hold is a press that stays still for half a second,** at any pace, and hasn't become a drag or a pinch. It watches the living glowworm that was nearest when it began, within 20 pixels, however that or the view has moved since. If none was that near, or that one has died, it takes the nearest within 20 pixels when the time is up. It doesn't wait for the lift, and releases nothing. If it finds no glowworm, the lift is a tap.
- **A press that begins on the cave never presses a button,** even one that has appeared under it.
- **No button of the bar moves,** comes or goes, unless the window changes. Zoom out is dimmed at the widest view. A second tap where the card's close button was is a tap on the cave.
- **The keys work whichever button has the focus,** and reach the farthest larvae. A shortcut that's held acts once, and none reaches the cave while the guide is open.
- **The hold, `N` and Watch find the living at every stage.**

A second tap where About was lands on the guide or its backdrop. With no glowworm alive, `N` and Watch do nothing. Taps that are made while the GPU is away take effect when it comes back.

### Time

These are only tested:

- The world takes 60 steps a second, or six times as many with Hurry. A frame takes four at most, or twelve with Hurry, so on a very slow screen the cave runs slow.
- A handful, a draft or Feed ends a pause, even when the air is full. A hold doesn't.
- The same cave and the same presses always give the same world. Four such runs are checked against their exact figures.

### The card

These are proved, though measuring the window and showing the card are only tested:

- **Its figures add up exactly.** What came in has the same total as what the glowworm holds and what has gone.
- **It says "Fully grown, and waiting for room" exactly when a larva is,** from the first second at which it finds none until it pupates or starves. While the reserve is empty, it says that the larva is dark instead.
- **It keeps off its glowworm's ring,** stays above the title and the buttons, and shrinks if that's the only way to keep clear. A full-sized card stays put until it's in the way or no longer fits, and then goes where the most of it shows. One that has shrunk may grow back where it is.

These are only tested:

- A card follows one glowworm through its life. When that dies the ring goes, and the card stays and says how it ended.
- It stays large enough to read, and on a small screen it scrolls, with its sums first. At 375 by 667, either way up, its parent, its buttons and its sums show without scrolling, and so do all of the cave's figures.
- Another glowworm's card opens at its top, however it's picked. While the card shows the same one, it stays where it was scrolled.

At 568 by 320, the sums may need scrolling. An egg's card doesn't give its nature.

### The rest of the page

These are only tested:

- The picture shows lamps, bodies, lines, midges, catches, tangles, falling silk, spray, ripples, reflections and the chart where the world has them. Pupae are hanging cases, adults are pale gnats and eggs are pearls. These tests use Chromium's software GPU, so the frame rate on a real one hasn't been measured.
- The figures agree with the world's counts, and include each stage.
- The chart joins bright lamps, and never joins the dead.
- The hint names the tap, the drag and the hold, until the viewer has released a handful, sent a draft and watched a glowworm. Feed counts as none of those.
- When full air cuts a handful or a feeding short, the page says "The air is full of midges." until two seconds after the last time, even with a card open. It's marked as a status for screen readers. The river's own midges never bring it up.
- A quiet mark shows each side, left or right, beyond which there are living glowworms out of view. The marks take no taps.

The chart includes pupae, and lets go of an adult as it takes off.

## The code

It's all in site/src, and world.stet is the place to start. The tests of a file such as chart.stet are beside it, in chart.tests.

| The .stet files | What they have |
|-|-|
| roof, body, instinct, glowworm, colony | The accounts, in whole numbers, with their claims. Other files can change a glowworm only through these. glowworm.stet has the life cycle. |
| world, founding, space | A cave, how it begins, and its step. |
| stars, flight | Glowworms as they're seen to creep and fly. |
| thread, silk, contact, segment | The lines, and finding what touches them. |
| air, tangles, scraps, ripples | Drafts, the knots that they tie, and the silk that falls in the river. |
| swarm, midge, roaming, approach | The midges. An ordinary one roams, and a fed one approaches its larva. |
| app, pace | The page, and its loop of frames. |
| pointer, controls, wishes | Presses, buttons and keys, and what they ask of the world. |
| viewer, camera, census, chart | The view, the figures and the constellations. |
| watching, portrait, card, ledger, placement | The watched glowworm and its card. |
| hint, notice, guide | What else the page says. |
| paint/ | The shaders. painter.stet has the passes. There are no images or meshes. |

A subject that spans several files has its tests in a file of its own.

| The other .tests files | What they have |
|-|-|
| life_cycle, waiting, survival | Breeding, waiting for room, and how colonies fare over minutes. |
| handful, feeding | Releasing a handful, and feeding one larva. |
| crossings, catches | The slow model of touches, and whole caves checked against it. |
| replays | The exact figures of four runs. |
| hold, bar, picture | The hold, the bar of buttons, and the pixels that are drawn. |
| helpers, caves | Shared fixtures, for a few glowworms and for a whole cave. |
| tabs, visit | Shared helpers for the page. A `Visit` drives a tab together with a twin of its world. |

The page uses Stet's look, icons, dialog, tooltips, shortcuts and gestures. It leaves extra/zoomable, which scales markup and pans on a drag, because here the shaders redraw the cave at each zoom and a drag is a draft. It leaves toasts too, since the hint has to stay until it's been followed, and the notice of full air has to be renewed where toasts would pile up. And it leaves widgets/floating, whose box follows its anchor where the card has to stay still.
