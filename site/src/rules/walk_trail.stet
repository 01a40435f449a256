// Retraces one element's route, to show all that was tried on the way.
part of walk

// One element that a step's test was applied to.
pub data Attempt { key at: Size, verdict: Verdict }

// What one step did. It followed its link from each of `origins`, and tested all that it found.
pub data Leg { origins: List<Size>, attempts: List<Attempt> }

pub fn Leg.is_dead_end(self) -> Bool { @attempts.all(attempt => attempt.verdict == :no) }

fn Leg.survivors(self) -> List<Size> {
  claim every at: Size {
    result.has(at) == any attempt in @attempts { attempt.at == at and attempt.verdict != :no }
  }

  claim result.is_empty() == @is_dead_end()

  @attempts.filter(attempt => attempt.verdict != :no).map(attempt => attempt.at)
}

// Retraces the first `taken` steps for one element. It ends early at a step that rejects it.
pub fn Walk.trail(self, start: Size, taken: Size) -> List<Leg> {
  require start < @document.nodes.size and taken <= @steps.size

  // Each leg tries every relative of the elements that got through the one before.
  claim every index, leg in result { @tries_all(index, leg) }
  claim every index, leg in result {
    if index == 0 { leg.origins == [start] } else { leg.origins == result[index - 1].survivors() }
  }

  // It ends at the step that's blamed, which is the only one where every attempt failed.
  claim result.size == if @rejection(start, taken) is some(blamed) { blamed + 1 } else { taken }
  claim every index, leg in result { leg.is_dead_end() == (@rejection(start, taken) == index) }

  var legs = List<Leg>(), origins: List<Size> = [start]
  for index in 0..taken {
    // The stages were worked out backward and the trail runs forward, and this ties them together.
    invariant every end in index..=taken {
      bounds.selects(@document, @steps[..end], false, :lenient, start)
        == @goes_on(origins, index, end)
    }

    if origins.is_empty() { break }
    leg = @leg(index, origins)
    origins = leg.survivors()
    prove every end in index + 1..=taken {
      @goes_on(leg.origins, index, end) == @goes_on(origins, index + 1, end)
    }

    prove @goes_on(origins, index + 1, index + 1) == not origins.is_empty()
    legs.push(leg)
  }

  legs
}

// Whether a route from one of these elements can get through the steps from `index` to `end`.
spec fn Walk.goes_on(self, origins: [Size], index: Size, end: Size) -> Bool {
  index <= end <= @steps.size and any origin in origins {
    bounds.selects(@document, @steps[index..end], false, :lenient, origin)
  }
}

// Whether a leg has just the elements that its step's link leads to, each once and with its
// verdict.
pub spec fn Walk.tries_all(self, index: Size, leg: Leg) -> Bool {
  step = @steps.get(index) else return false
  has_the_relatives = every at: Size {
    (any attempt in leg.attempts { attempt.at == at })
      == any origin in leg.origins { @document.leads(step.link, origin, at) }
  }

  has_the_relatives and every number, attempt in leg.attempts {
    @results[index].get(attempt.at) == attempt.verdict
      and every earlier in 0..number { leg.attempts[earlier].at != attempt.at }
  }
}

fn Walk.leg(self, index: Size, origins: [Size]) -> Leg {
  claim result.origins == origins and @tries_all(index, result)

  relatives = @document.follow_all(@steps[index].link, origins)
  Leg { origins, attempts: relatives.map(at => Attempt { at, verdict: @results[index][at] }) }
}
