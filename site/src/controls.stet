// The title, the figures, the buttons and the keys.
import icons { Icon }
import shading { vec2 }
import extra/gestures
import widgets/shortcuts { Command }
import widgets/tooltips { Tooltips }
import ./card { Card }
import ./census { Census }
import ./guide { Guide }
import ./hint { Hint }
import ./notice { Notice }
import ./pace
import ./viewer
import ./watching
import ./wishes

// `blow` and `watch_next` have no buttons, since they stand in for a drag and a hold. The button
// for `feed` is on the card.
pub table Action | label: Str                       | short_label: Str | key: Str {
  release        | "Release midges"                 | "Midges"         | "m"
  draft          | "Send a draft"                   | "Draft"          | "d"
  blow           | "Blow on the middle of the view" | "Blow"           | "b"
  visit          | "Watch a larva"                  | "Watch"          | "w"
  watch_next     | "Watch the next larva in view"   | "Next"           | "n"
  feed           | "Feed the watched larva"         | "Feed"           | "f"
  chart          | "Star chart"                     | "Chart"          | "c"
  pull_back      | "Zoom out"                       | "Zoom out"       | "0"
  hurry          | "Hurry time"                     | "Hurry"          | "h"
  pause          | "Pause"                          | "Pause"          | "p"
  explain        | "About this cave"                | "About"          | "?"
}

const commands: List<Command<Action>> =
  Action.all.map(id => Command { id, label: id.label, keys: id.key })

var listener = shortcuts.Listener()
var is_explaining = false

fn perform(action: Action) {
  match action {
    :release => wishes.release_in_view()
    :draft => wishes.add(:draft)
    :blow => wishes.blow_in_view()
    :visit => wishes.add(:visit_any)
    :watch_next => wishes.add(:watch_next)
    :feed => wishes.feed_watched()
    :chart => viewer.toggle_chart()
    :pull_back => viewer.pull_back()
    :hurry => pace.toggle(:hurried)
    :pause => pace.toggle(:paused)
    :explain => @is_explaining = true
  }
}

pub fn press_key(event: KeyEvent) {
  if @listener.press(event, commands) is some(action) {
    if not event.repeat { perform(action) }
  } else if event.key == "Escape" {
    watching.stop()
  } else {
    move_view(event)
  }
}

// `gestures.key` leaves a focused control its keys, but no button here has a use for these.
fn move_view(event: KeyEvent) {
  motion = gestures.key(KeyEvent { ..event, target_is_self: true }, 1000.0, 1000.0) else return
  to = vec2(F32(motion.x), F32(motion.y))
  from = to - vec2(F32(motion.dx), F32(motion.dy))
  viewer.drag_view(from / 1000, to / 1000, F32(motion.scale))
}

pub view Controls() {
  live is_close = viewer.lens.is_close()

  <Names/>
  if watching.watched is some(seen) { <Card seen={seen}/> } else { <Hint/> }
  <SideMarks/>
  <footer>
    <card.Room/>
    <hgroup>
      <h1>"A Ceiling of Hungry Stars"</h1>
      <Notice/>
      if viewer.counted is some(figures) { <Figures figures={figures}/> }
    </hgroup>
    // Every button is always here, since one that came or went would move the others.
    <div class="tools" role="group" aria-label="Controls">
      <Tool action={:release}><Icon name={icons.sparkles}/></Tool>
      <Tool action={:draft}><Icon name={icons.wind}/></Tool>
      <Tool action={:visit}><Icon name={icons.eye}/></Tool>
      <Tool action={:pull_back} is_idle={not @is_close}><Icon name={icons.zoom_out}/></Tool>
      <Tool action={:chart} is_on={viewer.sky is not none}><Icon name={icons.waypoints}/></Tool>
      <Tool action={:hurry} is_on={pace.current == :hurried}>
        <Icon name={icons.fast_forward}/>
      </Tool>
      <Tool action={:pause} is_on={pace.current == :paused}><Icon name={icons.pause}/></Tool>
      <Tool action={:explain}><Icon name={icons.info}/></Tool>
    </div>
  </footer>
  <Tooltips/>
  if @is_explaining {
    <Guide on.close={@is_explaining = false}><shortcuts.Sheet commands={commands}/></Guide>
  }
}

// The constellations' names, each over its place in the picture.
view Names() {
  sky = viewer.sky else return

  <ul class="names" aria-label="Constellations">
    for constellation in sky.constellations {
      at = viewer.lens.in_window(constellation.label_at) * 100
      <li style.left="{at.x}%" style.top="{at.y}%">{constellation.name}</li>
    }
  </ul>
}

view SideMarks() {
  if watching.has_glowworms_to_left {
    <div class="side-mark left" role="img" aria-label="More larvae to the left">
      <Icon name={icons.chevron_left}/>
    </div>
  }
  if watching.has_glowworms_to_right {
    <div class="side-mark right" role="img" aria-label="More larvae to the right">
      <Icon name={icons.chevron_right}/>
    </div>
  }
}

view Figures(figures: Census) {
  <div class="figures">
    <ul class="legend">
      <li class="lit">"{figures.shining} shining"</li>
      <li class="unlit">"{figures.dark} dark"</li>
      <li class="amber">{figures.midges.with_noun("midge", "midges")}</li>
      <li class="lilac">{figures.tangles.with_noun("tangle", "tangles")}</li>
    </ul>
    <ul class="legend">
      <li class="moss">{figures.pupae.with_noun("pupa", "pupae")}</li>
      <li class="pale">{figures.adults.with_noun("adult", "adults")}</li>
      <li class="pearl">{figures.eggs.with_noun("egg", "eggs")}</li>
    </ul>
  </div>
}

// `is_on` is for a button that stays pressed. One that `is_idle` has nothing to do just now. It's
// dimmed but not `disabled`, so that it keeps the focus and a phone doesn't give its taps away.
view Tool(action: Action, is_on: Bool? = none, is_idle: Bool = false, children: view()) {
  <button
    class="ghost"
    aria-label={action.label}
    aria-pressed={is_on}
    aria-disabled={is_idle}
    data-tip={action.label}
    data-tip-keys={action.key.upper_ascii()}
    on.click={perform(action)}
  >
    children()
    <span>{action.short_label}</span>
  </button>
}
