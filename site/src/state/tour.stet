// The walk through the selector's steps, over the sample.
import ../rules/walk { Walk }
import ./bench
import ./sample

// How many steps have been taken, or none to show how it all ends.
var stop: Size? = none

pub live walk: Walk? = if bench.selector is not none and sample.tree is some(tree) {
  Walk(tree, bench.selectors, bench.index)
} else {
  none
}

pub live step_count: Size = @walk?.steps.size else 0
pub live taken: Size = min(@stop else @step_count, @step_count)

// A changed selector shows its outcome at once, wherever the last walk had got to.
task show_outcome {
  restart on bench.text, bench.index

  finish()
}

pub fn finish() {
  play.stop()
  @stop = none
}

pub fn go_to(count: Int) {
  play.stop()
  show(count)
}

pub action play() {
  restart if running

  show(0)
  while @taken < @step_count {
    await sleep(1200ms)
    show(@taken + 1)
  }
}

fn show(count: Int) { @stop = count.clamp(0, @step_count) }
