// A few words on what the viewer is looking at.
import widgets/dialog { Dialog }

// Its children list the keys.
pub view Guide(on.close, children: view()) {
  <Dialog aria-label="About this cave" on.close={on.close()}>
    <h2 tabindex="-1" autofocus>"Every star is a hungry larva"</h2>
    <p>
      "Each glowworm has one reserve of energy, which pays for its lamp, its sticky lines and its crawling. When that runs out it goes dark, and unless a midge blunders into it within a minute, it starves."
    </p>
    <p>
      "Midges rise from the river toward the brightest clusters, but each feeds only the owner of the first thread that it touches. A larva knows nothing but its own catches. If those dry up, it shines harder or spins longer lines, and in the end it creeps away."
    </p>
    <p>
      "What its reserve has no room for becomes growth. A fully grown larva hangs as a pupa for 20 seconds, flies as a pale adult for 10, lays three eggs and dies. The eggs share all that it had, and hatch after 15 seconds. So stars multiply where they're fed, up to the 700 that the cave holds, and a draft can carry an adult off to sow bare rock."
    </p>
    <p>
      "Tap to feed a dark patch, and drag to tangle a greedy one. Press on any glowworm and hold still for half a second to read its accounts. To save or raise one larva, press Feed on its card: that sends it a midge of its own, though a neighbor's line can still catch it on the way. Scroll, pinch or press + and − to zoom, and move around with the arrow keys, two fingers, or a drag with Shift."
    </p>
    children()
    <footer><button class="primary" on.click={on.close()}>"Back to the cave"</button></footer>
  </Dialog>
}
