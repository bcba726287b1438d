// In "turn off everything except the lights in the kitchen and the hall", the hall may be a place
// or one more exception. If no hall could be turned off, nobody would trouble to except it.
import ./decisions
import ./lookup
import ./patterns { Role }
import ./phrases { Phrase }
import ./pronouns { Focus }
import ./readings { Reading, Slot }
import ./resolve { Context }
import ./rules
import ./scene { Scene }

// A way to read a slot whose places fit, with the words of each of their anchors by its position.
pub data Rival { role: Role, anchors: Map<Int, Text> }

// A reading counts even if it then leaves nothing to act on. Otherwise the hall would be read as a
// thing, and its light turned off.
pub fn find(readings: [Reading], scene: Scene, focus: Focus) -> List<Rival> {
  claim are_from(result, readings, scene, focus)

  var found = List<Rival>()
  for reading in readings {
    for piece in reading.pieces {
      :slot(slot) = piece else continue
      selection = slot.selection
      if slot.traits.is_empty() or selection.exceptions.is_empty() { continue }
      context = Context { scene, focus, choices: slot.choices }
      if selection.has_place_list() and resolve.do_places_fit(selection, context) {
        found.push(Rival { role: slot.role, anchors: anchors_of(selection.phrases()) })
      }
    }
  }

  found
}

pub spec fn are_from(rivals: [Rival], readings: [Reading], scene: Scene, focus: Focus) -> Bool {
  every rival in rivals {
    every at, _ in rival.anchors {
      decisions.fits_as_place(at, rival.role, readings, scene, focus)
    }
  }
}

// allow(may-not-terminate): each call is for the anchors of a place in the list before it.
fn anchors_of(list: [Phrase]) -> Map<Int, Text> {
  claim every at, _ in result {
    any phrase in list { rules.has_anchor_at(phrase, at) }
  }

  var found = Map<Int, Text>()
  for phrase in list {
    for place in phrase.places {
      for anchor in place.anchors { found[anchor.at] = anchor.full_text() }
      for at, text in anchors_of(place.anchors) { found[at] = text }
    }
  }

  found
}

// Whether the reading has exceptions that a rival reads as places, and none of those suits. If one
// does, as in "the lights in the kitchen, the fan and the hall", it may be meant as a thing.
pub fn overrule(rivals: [Rival], reading: Reading, scene: Scene, focus: Focus) -> Bool {
  claim every readings: List<Reading> {
    if result and are_from(rivals, readings, scene, focus) {
      decisions.may_give_way(reading, readings, scene, focus)
    }
  }

  not rivals.is_empty()
    and reading.pieces.any(
      piece => piece is :slot(slot) and overrule_slot(rivals, slot, scene, focus)
    )
}

fn overrule_slot(rivals: [Rival], slot: Slot, scene: Scene, focus: Focus) -> Bool {
  claim if result {
    any list in slot.selection.exceptions {
      any item in list {
        decisions.suits_nothing(item, slot.traits, scene, focus)
          and any rival in rivals { rival.role == slot.role and rival.anchors.has(item.at) }
      }
    }
  }

  context = Context { scene, focus, choices: slot.choices }
  var suitable = List<Phrase>(), unsuitable = List<Phrase>()
  for item in slot.selection.exceptions.flat_map(list => list) {
    invariant every known in unsuitable {
      decisions.suits_nothing(known, slot.traits, scene, focus)
        and any list in slot.selection.exceptions { list.has(known) }
    }

    if lookup.matching(item, context).all(id => scene.is_unsuitable(id, slot.traits)) {
      unsuitable.push(item)
    } else {
      suitable.push(item)
    }
  }

  rivals.any(rival => {
    rival.role == slot.role and rival.places_any(unsuitable) and not rival.places_any(suitable)
  })
}

fn Rival.places_any(self, items: [Phrase]) -> Bool {
  items.any(item => @anchors.get(item.at) is some(text) and text == item.full_text())
}
