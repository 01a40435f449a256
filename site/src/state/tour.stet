// The walk through the selector's steps, over the sample.
import ../rules/walk { Walk }
import ./bench
import ./sample

pub live walk: Walk? = if bench.selector is some(selector) and sample.tree is some(tree) {
  Walk(tree, selector.steps)
} else {
  none
}

pub live taken: Size = @walk?.steps.size else 0
