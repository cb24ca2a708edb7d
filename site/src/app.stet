import ./state/projector
import ./views/stage { Stage }

// A stall in the browser shouldn't cost anyone their point, so a long gap counts as this much.
const longest_frame = 250

task keep_time {
  var last_frame = (await Window.next_frame()).to_int_clamped()
  loop {
    now = (await Window.next_frame()).to_int_clamped()
    projector.advance(min(now - last_frame, longest_frame))
    last_frame = now
  }
}

view Page() {
  <main class="arena dark">
    <Stage/>
  </main>
}
