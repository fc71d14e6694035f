// The hint, which names only what the viewer hasn't tried yet.

pub table Tip | words: Str {
  release     | "Tap to release midges."
  blow        | "Drag to send a draft."
  watch       | "Hold a lamp to read its larva."
}

var tried = Set<Tip>()

pub fn note_tried(tip: Tip) {
  if not @tried.has(tip) { @tried.add(tip) }
}

pub view Hint() {
  if @tried.size < Tip.all.size {
    <p class="hint">
      for tip in Tip.all {
        if not @tried.has(tip) { <span>{tip.words}</span> }
      }
    </p>
  }
}
