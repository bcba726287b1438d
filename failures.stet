// Chooses the problem to report, when none of a command's readings fits.
import ./problems { Problem }
import ./readings { Reading }
import ./scene { Scene }
import ./words

// Why a reading doesn't fit.
pub data Failure { problem: Problem, is_misgrouped: Bool, is_misreading: Bool }

// The reading is one of `readings`, and `is_overruled` says that it gives way to another of them.
pub fn Failure.new(
  take problem: Problem,
  reading: Reading,
  is_overruled: Bool,
  readings: [Reading],
  scene: Scene,
) -> Failure {
  Failure {
    is_misgrouped: is_misgrouped(reading, problem, scene),
    is_misreading: is_overruled or is_misreading(reading, problem, readings),
    problem,
  }
}

// Returns the problem of the reading that was most likely meant.
pub fn likeliest(failures: [Failure]) -> Problem {
  best = failures.min_by(
    failure => (failure.is_misgrouped, failure.is_misreading, rank(failure.problem))
  )
  best?.problem else Problem.not_understood
}

// Whether the problem blames words that were wrongly grouped. "The red and blue boxes" needn't each
// be red and blue, and "the red" there isn't a thing with no name.
fn is_misgrouped(reading: Reading, problem: Problem, scene: Scene) -> Bool {
  problem is :no_such_thing(said)
    and (reading.has_joined_plural() or scene.ends_in_adjective(words.split(said)))
}

// Whether the problem only shows that the same words should be read the other way, in which case
// that reading's problem says more.
fn is_misreading(reading: Reading, problem: Problem, readings: [Reading]) -> Bool {
  // "Pick the balls up except the vase" isn't an unfinished command about "the balls up".
  if not reading.missing.is_empty()
      and readings.any(other => other.late_exception_count > 0 and other.missing.is_empty()) {
    return true
  }

  // The lamp in "the balls on the table and the lamp" isn't a place that has no ball.
  if problem is :not_there(_) and reading.has_place_list() { return true }

  // An exception that doesn't suit the target was meant for the things.
  is_unmatched = problem is :not_among(_) | :not_there(_) | :no_such_thing(_)
  is_unmatched and reading.has_loose_exception()
}

// When every reading fails, the lowest is reported. A reading that was never meant tends to fail by
// putting things in the wrong place, or by running words together into a name that nothing has. One
// that only fails for its traits fits in every other way.
table rank(problem: Problem) -> Int {
  :gone(_) or :nothing_mentioned(_) => 0
  :unsuitable(_, _)                 => 1
  :no_such_thing(_)                 => 3
  :not_there(_)                     => 4
  else                              => 2
}
