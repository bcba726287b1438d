// What a pronoun refers to, and whether that's still present. After "put the key in the box", the
// "it" of "close it" turns to the box, since a key can't be closed.
import ./decisions
import ./patterns { Traits }
import ./phrases { Referent }
import ./problems { Mention, Problem }
import ./readings { Piece, Reading, Slot }
import ./rules
import ./scene { Scene }

// What a pronoun can refer to, with words for each thing in case it has gone. The subjects are what
// was last acted on or mentioned, by id, and the target and the tool are of that same action.
pub data Focus { subjects: Map<Text, Text> = Map(), target: Mention? = none, tool: Mention? = none }

// Returns the things that an "it" has turned to, in the same form as the subjects.
pub fn Focus.stand_ins(self, referent: Referent) -> Map<Text, Text> {
  var found = Map<Text, Text>()
  if referent is :target | :target_or_tool and @target is some(target) {
    found[target.id] = target.text
  }

  if referent is :tool | :target_or_tool and @tool is some(tool) { found[tool.id] = tool.text }
  found
}

// Decides whether each bare "it" that has just been said turns to the target or the tool. That's
// only done once, so that it can't come to mean another thing while a question is open.
pub fn bind(take command: List<Reading>, scene: Scene, focus: Focus) -> List<Reading> {
  claim decisions.binds(result, old command, scene, focus)

  if focus.target is none and focus.tool is none { return command }
  for edit reading in command { bind_reading(edit reading, scene, focus) }
  command
}

fn bind_reading(edit reading: Reading, scene: Scene, focus: Focus) {
  proved require focus.target is not none or focus.tool is not none
  claim decisions.binds_reading(reading, old reading, scene, focus)

  for edit piece in reading.pieces { bind_piece(edit piece, scene, focus) }
}

fn bind_piece(edit piece: Piece, scene: Scene, focus: Focus) {
  proved require focus.target is not none or focus.tool is not none
  claim decisions.binds_piece(piece, old piece, scene, focus)

  if edit piece is :slot(slot) {
    for edit phrase in slot.selection.included {
      if phrase.is_bare_it() and phrase.referent == :unbound {
        phrase.referent = referent_for(slot.traits, scene, focus)
      }
    }
  }
}

fn referent_for(traits: Traits, scene: Scene, focus: Focus) -> Referent {
  if not may_turn(traits, scene, focus) { return :subjects }
  match (suits(focus.target, traits, scene), suits(focus.tool, traits, scene)) {
    (true, true) => :target_or_tool
    (true, false) => :target
    (false, true) => :tool
    (false, false) => :subjects
  }
}

// Nothing takes the place of a subject that has gone, or of one that suits.
fn may_turn(traits: Traits, scene: Scene, focus: Focus) -> Bool {
  claim result == rules.may_turn(traits, scene, focus)

  focus.subjects.all((id, _) => scene.is_unsuitable(id, traits))
}

fn suits(thing: Mention?, traits: Traits, scene: Scene) -> Bool {
  thing is some(known) and scene.has(known.id) and not scene.is_unsuitable(known.id, traits)
}

// Fails if a pronoun of the reading can't mean what it did when it was said.
pub fn check(reading: Reading, scene: Scene, focus: Focus) fails Problem {
  claim if rules.has_lost_pronoun(reading, scene, focus) { fails :gone(_) }
  claim if succeeds and rules.has_pronoun(reading) { rules.turns_rightly(reading, scene, focus) }

  pronoun = reading.pronoun() else return
  var gone = List<Mention>()
  for piece in reading.pieces {
    if piece is :slot(slot) { add_lost_stand_ins(edit gone, slot, scene, focus) }
  }

  if not gone.is_empty() { fail :gone(gone) }
  check_subjects(pronoun, focus, scene)

  // A subject may have come to suit while a question was open.
  for piece in reading.pieces {
    :slot(slot) = piece else continue
    turned = slot.selection.included.first_where(phrase => phrase.has_turned()) else continue
    if not may_turn(slot.traits, scene, focus) { fail :changed(turned.said) }
  }
}

fn add_lost_stand_ins(edit gone: List<Mention>, slot: Slot, scene: Scene, focus: Focus) {
  claim if not (old gone).is_empty()
      or any phrase in slot.selection.included { rules.has_lost_stand_in(phrase, scene, focus) } {
    not gone.is_empty()
  }

  for phrase in slot.selection.included {
    for id, text in focus.stand_ins(phrase.referent) {
      if not scene.has(id) { gone.push_unique(Mention { id, text }) }
    }
  }
}

// Fails if there's a pronoun and any of the subjects has gone. Callers check this before they
// resolve anything, so that no other problem or question hides it.
pub fn check_subjects(pronoun: Text?, focus: Focus, scene: Scene) fails Problem {
  claim if pronoun is not none and rules.is_lost(focus, scene) { fails :gone(_) }

  said = pronoun else return
  if focus.subjects.is_empty() { fail :nothing_mentioned(said) }
  var gone = List<Mention>()
  for id, text in focus.subjects {
    if not scene.entries.has(id) { gone.push(Mention { id, text }) }
  }

  if not gone.is_empty() { fail :gone(gone) }
}
