// The card that shows how the watched glowworm is doing.
import icons { Icon }
import page
import shading { Vec2, vec2 }
import ./body { Body, Spending, brightest, capacity, full_growth, line_count, longest_line }
import ./ledger { Entry }
import ./paint/marks { Mark }
import ./placement { Box }
import ./portrait { Portrait }
import ./viewer
import ./watching
import ./wishes

// The card keeps this many pixels from the ring, which allows for the width of its stroke.
const clearance: F32 = 3

var place: Box? = none

// Call this in each frame, with the ring that it shows. The dead have a card but no ring.
pub fn keep_clear_of(ring: Mark?) {
  @place = if watching.watched is none { none } else { next_place(ring) }
}

fn next_place(ring: Mark?) -> Box? {
  (room, home) = (try measure(".card-room"), try measure(".card-home"))
  covered = if ring is some(shown) { try square_around(shown) } else { Box { ..room, width: 0 } }
  placement.place(@place else home, home, room, covered)
}

fn square_around(ring: Mark) -> Box? {
  window = try measure("canvas")
  in_pixels = vec2(F32(window.width), F32(window.height))
  box_around(
    viewer.lens.in_window(ring.from - ring.radius) * in_pixels - clearance,
    viewer.lens.in_window(ring.from + ring.radius) * in_pixels + clearance,
  )
}

fn measure(selector: Str) -> Box? {
  rect = try page.rect(selector)
  Box {
    left: try rect.x.round().to_int(),
    top: try rect.y.round().to_int(),
    width: try rect.width.floor().to_int(),
    height: try rect.height.floor().to_int(),
  }
}

fn box_around(least: Vec2, most: Vec2) -> Box? {
  (left, top) = (try least.x.floor().to_int(), try least.y.floor().to_int())
  (right, bottom) = (try most.x.ceil().to_int(), try most.y.ceil().to_int())
  Box { left, top, width: right - left, height: bottom - top }
}

// These are never seen. The styles give them the space that the card may use, and its first place.
pub view Room() {
  <div class="card-room"><div class="card-home"></div></div>
}

pub view Card(seen: Portrait) {
  // A `key` would start each glowworm's card at its top too, but its buttons would lose the focus.
  task start_at_top {
    restart on seen.id

    Window.scroll("larva-card", 0, 0)
  }

  box = @place else return
  (stage, body) = (seen.worm.stage(), seen.worm.body)

  <aside
    id="larva-card"
    class="larva-card"
    aria-label="The glowworm that you're watching"
    style.left="{box.left}px"
    style.top="{box.top}px"
    style.width="{box.width}px"
    style.height="{box.height}px"
  >
    <header>
      <hgroup>
        <h2>{seen.title()}</h2>
        if seen.worm.parent is some(parent) { <p class="parent">"Child of {parent + 1}"</p> }
      </hgroup>
      if stage == :larva {
        <button
          class="feed small"
          data-tip="Send it a midge"
          data-tip-keys="F"
          on.click={wishes.feed_watched()}
        >
          "Feed"
        </button>
      }
      <button class="ghost icon small" aria-label="Stop watching" on.click={watching.stop()}>
        <Icon name={icons.x}/>
      </button>
    </header>
    if stage != :egg {
      <p class="habit">{portrait.habit(seen.worm.memory.nature)}</p>
    }
    <p class="doing">{seen.news()}</p>
    <dl>
      <Gauge label="Reserve" amount={body.reserve} out_of={capacity}/>
      <Gauge label="Growth" amount={body.growth} out_of={full_growth}/>
      <Gauge label="Lamp" amount={body.lamp} out_of={brightest}/>
      <Gauge
        label="Beads"
        amount={if stage == :larva { body.lines.sum() } else { 0 }}
        out_of={longest_line * line_count}
      />
    </dl>
    <Spent spent={body.spent}/>
    <div class="ledger">
      <Column label="Energy that came in" body={body} entries={ledger.came_in}/>
      <span>"="</span>
      <Column label="Energy kept or gone" body={body} entries={ledger.went_to(stage)}/>
    </div>
    <p class="catches">
      "It has eaten {body.meals.with_noun("midge", "midges")}. "
      "It stole {seen.stolen_by} from its neighbors, and lost {seen.stolen_from} to them."
    </p>
  </aside>
}

view Gauge(label: Str, amount: Int, out_of: Int) {
  <div>
    <dt>{label}</dt>
    <dd>
      <span class="gauge"><span style.width="{amount * 100 / max(out_of, 1)}%"></span></span>
      "{amount}"
    </dd>
  </div>
}

view Spent(spent: Spending) {
  <div class="split-bar" aria-hidden="true">
    <span class="lit" style.flex-grow="{spent.light}"></span>
    <span class="pale" style.flex-grow="{spent.silk}"></span>
    <span class="moss" style.flex-grow="{spent.crawling}"></span>
  </div>
}

view Column(label: Str, body: Body, entries: [Entry]) {
  <ul class="legend" aria-label={label}>
    for entry in entries {
      <li class={entry.dot}><b>{ledger.amount(body, entry).with_commas()}</b>" {entry.words}"</li>
    }
    <li class="total"><b>{ledger.total(body, entries).with_commas()}</b>" in all"</li>
  </ul>
}
