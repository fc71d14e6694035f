# A Ceiling of Hungry Stars

Four hundred and twenty glowworms hang sticky lines from a cave roof, and shine to draw midges up from the river. Each has one reserve of energy to share between its lamp, its silk and its crawling. A bright cluster draws more midges, but its members steal them from one another, so over a few minutes patches flare, starve and scatter. It's written in Stet, and needs a browser that has WebGPU.

- **Tap** to release midges. They can relight a patch that has gone dark.
- **Drag** to send a draft. Lines knot into lilac garlands, which are later cut away and fall into the river.
- **Tap a lamp,** or press Watch, to read one larva's accounts.
- **Scroll or pinch** to look closer. The arrow keys, two fingers or a drag with Shift move the view.
- **Chart** names the constellations as they form, and **Hurry** runs time six times as fast. `?` lists the keys.

Each visit finds a new colony. An address such as `/?cave=7` always starts from the same one.

    stet run      # serves it at http://127.0.0.1:8080
    stet prove    # proves the claims
    stet test     # runs the tests, which takes some minutes, since the GPU is drawn in software

## The rules

These are proved:

- **No energy appears or vanishes.** What a larva began with, plus 260 for each midge that it has eaten, is exactly its reserve, plus what it has spent on light, silk and crawling, plus what it spilled by being full.
- **Everything is paid for from that reserve.** A second of light costs the lamp's brightness, a bead of line costs 3, and crawling costs the distance, across or down, whichever is more. A larva can't spin or crawl with energy that it doesn't have.
- **An empty larva is dark,** and can't spin or move. After each second of its life, a larva is lit exactly if it has some energy left.
- **A midge feeds only the owner of the first thread that it touches.** Given the touches of a step, the earliest wins. Its owner gets the whole meal, up to a full reserve, and no other larva changes at all. Finding the touches is only tested.
- **Every midge is accounted for.** The number that have hatched is the number in the air, plus those that got away, plus all the larvae's meals. A midge that has been eaten or has got away can't be caught.
- **A larva judges a spot by its own catches.** A catch ends any journey, and the larva then stays put for as long as its patience lasts. One larva's catch, or a second of its life, leaves every other's memory as it was.

The types also keep each larva on the roof and each line from 3 to 26 beads long, so even a dark larva has something to fish with.

These are only tested:

- Each larva is given one second of life for each second that passes.
- A well-fed larva shines brighter. A hungry *beacon* turns up its lamp, a hungry *weaver* spins longer lines, and a larva that runs out of patience creeps away, which a *rover* does soonest.
- Midges are drawn by a cluster's combined glow, and not by dark larvae. More hatch when the colony is bright.
- A midge can't cross a thread without touching it, even if it's the thread that moves.
- A catch uses up the line that made it. Drafts knot lines together, and a knot costs its owners silk.
- Left alone for five minutes, the one colony that's tried stays more than three quarters alight.
- The picture shows lamps, bodies, lines, midges, catches, tangles, falling silk, spray, ripples, reflections and the chart where the world has them, and the page's figures agree with the world's. Those tests run on Chromium's software GPU, so the frame rate on a real one hasn't been measured.

Where the brief was silent: a dark larva doesn't die, and waits for a lucky midge. A tangled line still catches. If a midge touches two lines in the same thousandth of a step, one of them gets all of it. No more than 700 midges fly at once.

## The code

It's all in site/src.

| Files | What they have |
|-|-|
| roof, larva, instinct, colony | The rules, in whole numbers, with their claims. Other files can change a larva only through these. |
| world, founding, stars, thread, silk, contact, midge, swarm, air, tangles, ripples | What moves, sixty steps a second, on the CPU. Start with world.stet. |
| paint/ | The shaders. painter.stet has the passes. There are no images or meshes. |
| app, viewer, pointer, camera, controls, card, guide, census, portrait, chart | The page, and what it tells the viewer. |

The page uses Stet's look, icons, dialog, tooltips, shortcuts and gestures. It leaves extra/zoomable, which scales markup and pans on a drag, because here the shaders redraw the cave at each zoom and a drag is a draft. It leaves toasts too, since the one hint has to stay until it's been followed.
