// A few words on what the viewer is looking at.
import widgets/dialog { Dialog }

// Its children list the keys.
pub view Guide(on.close, children: view()) {
  <Dialog aria-label="About this cave" on.close={on.close()}>
    <h2 tabindex="-1" autofocus>"Every star is a hungry larva"</h2>
    <p>
      "Each glowworm has one reserve of energy, which pays for its lamp, its sticky lines and its crawling. When that runs out it goes dark, until a midge blunders into it."
    </p>
    <p>
      "Midges rise from the river toward the brightest clusters, but each feeds only the owner of the first thread that it touches. A larva knows nothing but its own catches. If those dry up, it shines harder or spins longer lines, and in the end it creeps away."
    </p>
    <p>
      "Tap to feed a dark patch, and drag to tangle a greedy one. Press on a lamp and hold still for half a second to read its larva's accounts. Scroll, pinch or press + and − to zoom, and move around with the arrow keys, two fingers, or a drag with Shift."
    </p>
    children()
    <footer><button class="primary" on.click={on.close()}>"Back to the cave"</button></footer>
  </Dialog>
}
