// The controls for moving through the steps. The next step is to the left, as in the diagram.
import icons { Icon }
import ../rules/labels
import ../rules/walk { Walk }
import ../state/tour

pub view Stepper(walk: Walk) {
  <div class="stepper">
    <div class="buttons">
      <button
        aria-keyshortcuts="ArrowLeft"
        disabled={tour.taken == tour.step_count}
        on.click={tour.go_to(tour.taken + 1)}
      >
        <Icon name={icons.arrow_left}/>"Next"
      </button>
      <button
        aria-keyshortcuts="ArrowRight"
        disabled={tour.taken == 0}
        on.click={tour.go_to(tour.taken - 1)}
      >
        "Back"<Icon name={icons.arrow_right}/>
      </button>
    </div>
    <p class="narration" aria-live="polite">{labels.narration(walk, tour.taken)}</p>
    <button
      class="play"
      on.click={if tour.play.running { tour.go_to(tour.taken) } else { tour.play() }}
    >
      if tour.play.running {
        <Icon name={icons.square}/>"Stop"
      } else {
        <Icon name={icons.play}/>"Play the steps"
      }
    </button>
  </div>
}
