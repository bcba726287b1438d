// Lets the things that are present choose among a command's readings, and groups those that agree.
import ./decisions
import ./failures { Failure }
import ./outcomes { Outcome }
import ./problems { Problem }
import ./pronouns { Focus }
import ./readings { Reading }
import ./rivals
import ./scene { Scene }

// The readings that lead to the same outcome, so that nobody need choose among them yet.
pub data Meaning { outcome: Outcome, readings: List<Reading> }

// The readings that fit, of which there's at least one. Unfinished ones only count if no complete
// one fits.
pub type Fitting = complete(List<Meaning>) | unfinished(List<Reading>)

pub fn sift(readings: [Reading], scene: Scene, focus: Focus) -> Fitting fails Problem {
  claim if succeeds { decisions.is_sifted(result, readings, scene, focus) }
  claim if decisions.speak_of_lost(readings, scene, focus) { fails :gone(_) }
  claim if fails { decisions.are_all_dropped(readings, scene, focus) }

  with_places = rivals.find(readings, scene, focus)
  var meanings = List<Meaning>(), unfinished = List<Reading>(), failed = List<Failure>()
  for at, reading in readings {
    invariant if decisions.speak_of_lost(readings, scene, focus) {
      meanings.is_empty()
        and unfinished.is_empty()
        and failed.size == at
        and every failure in failed { failure.problem is :gone(_) }
    }

    invariant decisions.are_meanings(meanings, readings, scene, focus)
    invariant decisions.are_permitted(meanings, readings, scene, focus)
    invariant every done in 0..at {
      if decisions.is_candidate(readings[done], readings, scene, focus) {
        decisions.is_offered(readings[done], meanings)
      }
    }

    invariant every other in unfinished {
      decisions.is_one_of(other, readings) and not other.missing.is_empty()
    }

    invariant if meanings.is_empty() and unfinished.is_empty() {
      every done in 0..at { decisions.is_dropped(readings[done], readings, scene, focus) }
    }

    is_overruled = rivals.overrule(with_places, reading, scene, focus)
    outcome = outcomes.work_out(reading, scene, focus) catch problem {
      failed.push(Failure(problem, reading, is_overruled, readings, scene))
      continue
    }

    if is_overruled { continue }
    if not reading.missing.is_empty() {
      unfinished.push(reading)
      continue
    }

    match meanings.find_where(meaning => meaning.outcome.is_like(outcome)) {
      some(same) => meanings[same].readings.push(reading)
      none => meanings.push(Meaning { outcome, readings: [reading] })
    }
  }

  if not meanings.is_empty() { return :complete(meanings) }
  if not unfinished.is_empty() { return :unfinished(unfinished) }
  fail failures.likeliest(failed)
}
