// What may be decided from a command's readings. Like rules.stet, none of this is compiled. It does
// call `Reading.outcome`, whose own claims say what its deeds have.
import ./decide { Decision, Meaning, Query }
import ./readings { Deed, Outcome, Reading }
import ./resolve { Focus }
import ./rules
import ./scene { Scene }

// Rule 5 of NOTES.md, with rules 1 to 3 for a deed.
pub spec fn is_right(decision: Decision, readings: [Reading], scene: Scene, focus: Focus) -> Bool {
  match decision {
    :act(deed) => may_act(deed, readings, scene, focus)
    :ask(query) => may_ask(query, readings, scene, focus)
  }
}

// A complete reading permits the deed, and none leads to another deed or to a question.
pub spec fn may_act(deed: Deed, readings: [Reading], scene: Scene, focus: Focus) -> Bool {
  (any reading in readings {
    reading.missing.is_empty() and rules.permits(reading, deed, scene, focus)
  })
    and every reading in readings {
      if reading.missing.is_empty() and reading.outcome(scene, focus) returns outcome {
        outcome is :deed(other) and other == deed
      }
    }
}

// A question is about these readings and no others, and leaves out none that's complete and fits.
pub spec fn may_ask(query: Query, readings: [Reading], scene: Scene, focus: Focus) -> Bool {
  match query {
    :which_things(role, doubt, asked) => {
      outcome = Outcome.doubt(role, doubt)
      lead_to(outcome, asked, readings, scene, focus) and every reading in readings {
        if is_candidate(reading, scene, focus) { is_one_of(reading, asked) }
      }
    }
    :which_meaning(meanings) => meanings.size > 1
      and are_meanings(meanings, readings, scene, focus)
      and every reading in readings {
        if is_candidate(reading, scene, focus) { is_offered(reading, meanings) }
      }
    :rest(unfinished) => not unfinished.is_empty()
      and (every reading in unfinished {
        is_one_of(reading, readings) and not reading.missing.is_empty()
      })
      and every reading in readings { not is_candidate(reading, scene, focus) }
  }
}

pub spec fn is_candidate(reading: Reading, scene: Scene, focus: Focus) -> Bool {
  reading.missing.is_empty() and reading.outcome(scene, focus) returns _
}

pub spec fn is_one_of(reading: Reading, readings: [Reading]) -> Bool {
  any other in readings { identical(other, reading) }
}

pub spec fn is_offered(reading: Reading, meanings: [Meaning]) -> Bool {
  any meaning in meanings { is_one_of(reading, meaning.readings) }
}

// Whether these are some of the readings, and each is complete and has this outcome.
pub spec fn lead_to(
  outcome: Outcome,
  chosen: [Reading],
  readings: [Reading],
  scene: Scene,
  focus: Focus,
) -> Bool {
  not chosen.is_empty() and every reading in chosen {
    is_one_of(reading, readings)
      and reading.missing.is_empty()
      and reading.outcome(scene, focus) returns own
      and outcome == own
  }
}

// No two are the same, so nobody is asked to choose where it makes no difference.
pub spec fn are_meanings(
  meanings: [Meaning],
  readings: [Reading],
  scene: Scene,
  focus: Focus,
) -> Bool {
  every at, meaning in meanings {
    lead_to(meaning.outcome, meaning.readings, readings, scene, focus)
      and every earlier in 0..at { meanings[earlier].outcome != meaning.outcome }
  }
}

// Rule 4. However the words are read, they have a pronoun that means something which has gone.
pub spec fn speak_of_lost(readings: [Reading], scene: Scene, focus: Focus) -> Bool {
  rules.is_lost(focus, scene)
    and not readings.is_empty()
    and every reading in readings { rules.has_pronoun(reading) }
}
