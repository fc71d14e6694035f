// The card that shows how the watched larva is doing.
import icons { Icon }
import ./larva { Spending, brightest, capacity }
import ./portrait { Portrait }
import ./viewer

pub view Card(seen: Portrait) {
  body = seen.body

  <aside class="larva-card" aria-label="The larva that you're watching">
    <header>
      <h2>"Larva {seen.id + 1}"</h2>
      <button class="ghost icon small" aria-label="Stop watching" on.click={viewer.stop_watching()}>
        <Icon name={icons.x}/>
      </button>
    </header>
    <p class="habit">{portrait.habit(seen.nature)}</p>
    <p class="doing">{portrait.doing(seen.mood)}</p>
    <dl>
      <Gauge label="Reserve" amount={body.reserve} out_of={capacity}/>
      <Gauge label="Lamp" amount={body.lamp} out_of={brightest}/>
      <Gauge
        label="Beads"
        amount={body.lines.sum()}
        out_of={larva.longest_line * larva.line_count}
      />
    </dl>
    <Spent spent={body.spent}/>
    <p class="catches">
      "It has eaten {body.meals.with_noun("midge", "midges")}. "
      "It stole {seen.stolen} from its neighbors, and lost {seen.lost} to them."
    </p>
  </aside>
}

view Gauge(label: Str, amount: Int, out_of: Int) {
  <div>
    <dt>{label}</dt>
    <dd>
      <span class="gauge"><span style.width="{amount * 100 / max(out_of, 1)}%"></span></span>
      "{amount}"
    </dd>
  </div>
}

view Spent(spent: Spending) {
  <div class="split-bar" aria-hidden="true">
    <span class="lit" style.flex-grow="{spent.light}"></span>
    <span class="pale" style.flex-grow="{spent.silk}"></span>
    <span class="moss" style.flex-grow="{spent.crawling}"></span>
  </div>
  <ul class="legend" aria-label="Energy spent">
    <li class="lit">"{spent.light.with_commas()} on light"</li>
    <li class="pale">"{spent.silk.with_commas()} on silk"</li>
    <li class="moss">"{spent.crawling.with_commas()} on crawling"</li>
  </ul>
}
