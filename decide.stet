// Lets the things that are present choose among a command's readings.
import ./decisions
import ./middles
import ./outcomes { Deed, Outcome }
import ./patterns { Role }
import ./problems { Problem }
import ./pronouns { Focus }
import ./readings { Reading }
import ./resolve { Doubt }
import ./rivals
import ./rules
import ./scene { Scene }
import ./words

// The readings that lead to the same outcome, so that nobody need choose among them yet.
pub data Meaning { outcome: Outcome, readings: List<Reading> }

// What has to be asked, with the readings that the answer will apply to.
pub type Query =
  | which_things(Role, Doubt, List<Reading>)
  | which_meaning(List<Meaning>)
  | rest(List<Reading>)

pub type Decision = act(Deed) | ask(Query)

// Returns the problem to report, if each reading has a pronoun and what that means has gone.
pub fn Query.lost(self, scene: Scene, focus: Focus) -> Problem? {
  claim result is none or result is some(:gone(_))
  claim if decisions.asks_of_lost(self, scene, focus) { result is not none }

  asked = match self {
    :which_things(_, _, readings) | :rest(readings) => readings
    :which_meaning(meanings) => meanings.flat_map(meaning => meaning.readings)
  }

  var first: Problem? = none
  for reading in asked {
    problem = try loss(reading, scene, focus)
    if first is none { first = problem }
  }

  first
}

fn loss(reading: Reading, scene: Scene, focus: Focus) -> Problem? {
  claim result is none or result is some(:gone(_))
  claim if rules.has_lost_pronoun(reading, scene, focus) { result is not none }

  pronouns.check(reading, scene, focus) catch problem {
    return if problem is :gone(_) { problem } else { none }
  }

  none
}

// Why a reading doesn't fit.
data Failure { problem: Problem, is_misgrouped: Bool, is_misreading: Bool }

// `were_shown` says that the readings were spelled out in a question, and these were chosen.
pub fn decide(readings: [Reading], were_shown: Bool, scene: Scene, focus: Focus) -> Decision
    fails Problem {
  claim if succeeds { decisions.is_right(result, readings, scene, focus) }
  claim if succeeds and result is :act(deed) { rules.are_present(deed, scene) }
  claim if decisions.speak_of_lost(readings, scene, focus) { fails :gone(_) }

  // There's only a problem if no reading fits, or the ones to go by all pass over a middle place.
  claim if fails {
    (every reading in readings { decisions.is_dropped(reading, readings, scene, focus) })
      or (not were_shown and decisions.pass_over_middle(readings, scene, focus))
  }

  with_places = rivals.find(readings, scene, focus)
  var meanings = List<Meaning>(), unfinished = List<Reading>(), failures = List<Failure>()
  for at, reading in readings {
    invariant if decisions.speak_of_lost(readings, scene, focus) {
      meanings.is_empty()
        and unfinished.is_empty()
        and failures.size == at
        and every failure in failures { failure.problem is :gone(_) }
    }

    invariant decisions.are_meanings(meanings, readings, scene, focus)
    invariant every meaning in meanings {
      if meaning.outcome is :deed(deed) {
        any other in readings {
          other.missing.is_empty() and rules.permits(other, deed, scene, focus)
        }
      }
    }

    invariant every done in 0..at {
      if decisions.is_candidate(readings[done], readings, scene, focus) {
        decisions.is_offered(readings[done], meanings)
      }
    }

    invariant every other in unfinished {
      decisions.is_one_of(other, readings) and not other.missing.is_empty()
    }

    invariant if meanings.is_empty() and unfinished.is_empty() {
      every done in 0..at { decisions.is_dropped(readings[done], readings, scene, focus) }
    }

    is_overruled = rivals.overrule(with_places, reading, scene, focus)
    outcome = outcomes.work_out(reading, scene, focus) catch problem {
      failures.push(Failure {
        problem,
        is_misgrouped: is_misgrouped(reading, problem, scene),
        is_misreading: is_overruled or is_misreading(reading, problem, readings),
      })

      continue
    }

    if is_overruled { continue }
    if not reading.missing.is_empty() {
      unfinished.push(reading)
      continue
    }

    match meanings.find_where(meaning => meaning.outcome.is_like(outcome)) {
      some(same) => meanings[same].readings.push(reading)
      none => meanings.push(Meaning { outcome, readings: [reading] })
    }
  }

  if meanings.size > 1 { return :ask(:which_meaning(meanings)) }
  if not were_shown {
    fitting = if meanings.is_empty() { unfinished } else { meanings[0].readings }
    if middles.passed_over_by_all(fitting, scene, focus) is some(problem) { fail problem }
  }

  if meanings.is_empty() and not unfinished.is_empty() { return :ask(ask_for_rest(unfinished)) }
  meaning = meanings.pop() else {
    likeliest = failures.min_by(
      failure => (failure.is_misgrouped, failure.is_misreading, rank(failure.problem))
    )
    fail (likeliest?.problem else Problem.not_understood)
  }

  prove decisions.lead_to(meaning.outcome, meaning.readings, readings, scene, focus)
  prove every reading in readings {
    if decisions.is_candidate(reading, readings, scene, focus) {
      decisions.is_one_of(reading, meaning.readings)
    }
  }

  match take meaning.outcome {
    :deed(deed) => :act(deed)
    :doubt(role, doubt) => :ask(:which_things(role, doubt, meaning.readings))
  }
}

// "Give the key" gets "Give the key to what?", and the answer mustn't be taken as a gift for the
// key.
fn ask_for_rest(unfinished: [Reading]) -> Query {
  worded = unfinished.filter(reading => reading.missing.first() is some(:word(_)))
  :rest(if worded.is_empty() { copy unfinished } else { worded })
}

// Whether the problem blames words that were wrongly grouped. "The red and blue boxes" needn't each
// be red and blue, and "the red" there isn't a thing with no name.
fn is_misgrouped(reading: Reading, problem: Problem, scene: Scene) -> Bool {
  problem is :no_such_thing(said)
    and (reading.has_joined_plural() or scene.ends_in_adjective(words.split(said)))
}

// Whether the problem only shows that the same words should be read the other way, in which case
// that reading's problem says more.
fn is_misreading(reading: Reading, problem: Problem, readings: [Reading]) -> Bool {
  // "Pick the balls up except the vase" isn't an unfinished command about "the balls up".
  if not reading.missing.is_empty()
      and readings.any(other => other.late_exception_count > 0 and other.missing.is_empty()) {
    return true
  }

  // The lamp in "the balls on the table and the lamp" isn't a place that has no ball.
  if problem is :not_there(_) and reading.has_place_list() { return true }

  // An exception that doesn't suit the target was meant for the things.
  is_unmatched = problem is :not_among(_) | :not_there(_) | :no_such_thing(_)
  is_unmatched and reading.has_loose_exception()
}

// When every reading fails, the lowest is reported. A reading that was never meant tends to fail by
// putting things in the wrong place, or by running words together into a name that nothing has. One
// that only fails for its traits fits in every other way.
table rank(problem: Problem) -> Int {
  :gone(_) or :nothing_mentioned(_) => 0
  :unsuitable(_, _)                 => 1
  :no_such_thing(_)                 => 3
  :not_there(_)                     => 4
  else                              => 2
}
