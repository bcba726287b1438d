// After "put the key in the box", the "it" of "close it" is the box, since a key can't be closed.
import ./patterns { Traits }
import ./phrases { Phrase, Referent }
import ./problems { Mention, Problem }
import ./readings { Reading }
import ./resolve { Focus }
import ./scene { Scene }

// Decides whether each bare "it" that has just been said turns to the target or the tool. That's
// only done once, so that it can't come to mean another thing while a question is open.
pub fn bind(take command: List<Reading>, scene: Scene, focus: Focus) -> List<Reading> {
  if focus.target is none and focus.tool is none { return command }
  for edit reading in command {
    for edit piece in reading.pieces {
      if edit piece is :slot(slot) {
        for edit phrase in slot.selection.included {
          if phrase.is_bare_it() and phrase.referent == :unbound {
            phrase.referent = referent_for(slot.traits, scene, focus)
          }
        }
      }
    }
  }

  command
}

fn referent_for(traits: Traits, scene: Scene, focus: Focus) -> Referent {
  if not may_turn(traits, scene, focus) { return :subjects }
  match (suits(focus.target, traits, scene), suits(focus.tool, traits, scene)) {
    (true, true) => :target_or_tool
    (true, false) => :target
    (false, true) => :tool
    (false, false) => :subjects
  }
}

// Nothing takes the place of a subject that has gone, or of one that suits.
fn may_turn(traits: Traits, scene: Scene, focus: Focus) -> Bool {
  focus.subjects.all((id, _) => scene.is_unsuitable(id, traits))
}

fn suits(thing: Mention?, traits: Traits, scene: Scene) -> Bool {
  thing is some(known) and scene.has(known.id) and not scene.is_unsuitable(known.id, traits)
}

// Fails if a pronoun of the reading can't mean what it did when it was said.
pub fn check(reading: Reading, scene: Scene, focus: Focus) fails Problem {
  pronoun = reading.pronoun() else return
  resolve.check_pronoun(pronoun, focus, scene)
  var gone = List<Mention>(), changed: Text? = none
  for piece in reading.pieces {
    :slot(slot) = piece else continue
    for phrase in slot.selection.included {
      if not phrase.has_turned() { continue }
      if not may_turn(slot.traits, scene, focus) { changed = phrase.said }
      for id, text in focus.stand_ins(phrase.referent) {
        if not scene.has(id) { gone.push_unique(Mention { id, text }) }
      }
    }
  }

  if not gone.is_empty() { fail :gone(gone) }
  if changed is some(said) { fail :changed(said) }
}
