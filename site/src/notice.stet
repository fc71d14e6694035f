// The notice that the air is full, which stays until two seconds after the last release that was
// cut short.

var is_showing = false

pub action say_air_is_full() {
  restart if running

  @is_showing = true
  await sleep(2s)
  @is_showing = false
}

// Its place is always on the page, so that a screen reader hears of the change.
pub view Notice() {
  <p class="notice" role="status">
    if @is_showing { <span>"The air is full of midges."</span> }
  </p>
}
