// Decides whether to act on the readings that fit, or else what to ask.
import ./decisions
import ./outcomes { Deed }
import ./patterns { Role }
import ./problems { Problem }
import ./pronouns { Focus }
import ./readings { Reading }
import ./resolve { Doubt }
import ./rules
import ./scene { Scene }
import ./sifting { Fitting, Meaning }

// What has to be asked, with the readings that the answer will apply to.
pub type Query =
  | which_things(Role, Doubt, List<Reading>)
  | which_meaning(List<Meaning>)
  | rest(List<Reading>)

pub type Decision = act(Deed) | ask(Query)

pub fn decide(take fitting: Fitting) -> Decision {
  claim every readings: List<Reading> {
    every scene: Scene {
      every focus: Focus {
        if decisions.is_sifted(old fitting, readings, scene, focus) {
          decisions.is_right(result, readings, scene, focus)
        }
      }
    }
  }

  match take fitting {
    :unfinished(unfinished) => :ask(:rest(worth_finishing(unfinished)))
    :complete(meanings) => choose_among(meanings)
  }
}

fn choose_among(take meanings: List<Meaning>) -> Decision {
  if meanings.size > 1 { return :ask(:which_meaning(meanings)) }
  meaning = meanings.pop() else panic("some reading fits")
  match take meaning.outcome {
    :deed(deed) => :act(deed)
    :doubt(role, doubt) => :ask(:which_things(role, doubt, meaning.readings))
  }
}

// "Give the key" gets "Give the key to what?", and the answer mustn't be taken as a gift for the
// key. So if any reading goes on with a word, only those are kept.
fn worth_finishing(unfinished: [Reading]) -> List<Reading> {
  worded = unfinished.filter(reading => reading.missing.first() is some(:word(_)))
  if worded.is_empty() { copy unfinished } else { worded }
}

// Returns the problem to report, if each reading has a pronoun and what that means has gone.
pub fn Query.lost(self, scene: Scene, focus: Focus) -> Problem? {
  claim result is none or result is some(:gone(_))
  claim if decisions.asks_of_lost(self, scene, focus) { result is not none }

  asked = match self {
    :which_things(_, _, readings) | :rest(readings) => readings
    :which_meaning(meanings) => meanings.flat_map(meaning => meaning.readings)
  }

  var first: Problem? = none
  for reading in asked {
    problem = try loss(reading, scene, focus)
    if first is none { first = problem }
  }

  first
}

fn loss(reading: Reading, scene: Scene, focus: Focus) -> Problem? {
  claim result is none or result is some(:gone(_))
  claim if rules.has_lost_pronoun(reading, scene, focus) { result is not none }

  pronouns.check(reading, scene, focus) catch problem {
    return if problem is :gone(_) { problem } else { none }
  }

  none
}
