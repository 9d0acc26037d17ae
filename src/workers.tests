import ./helpers { pack_alone }
import ./lines

// The first block is by far the largest, so that others finish before it.
fn text_of(number: Int) -> Text {
  "{number} 0001 AA\n".repeat(if number == 0 { 60 } else { 1 })
}

test "outcomes come in the order of their jobs, however the workers take turns" {
  simulate(() => with Work = Queues() {
    standing_by(() => {
      var started = 0, finished = 0
      in_order(
        () => {
          if started == 7 { return none }
          started += 1
          frames = lines.parse(text_of(started - 1)) catch _ { panic("bad line") }
          :unpack(pack_alone(frames).bytes, Selection {})
        },
        outcome => {
          expect outcome is :unpacked(frames) and lines.format(frames) == text_of(finished).bytes
          finished += 1
        },
      )

      expect finished == 7
    })
  })
}
