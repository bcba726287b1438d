// Works out what one reading of a command would do among the things that are present.
import ./decisions
import ./patterns { Role }
import ./problems { Problem }
import ./pronouns { Focus }
import ./readings { Reading }
import ./resolve { Context, Doubt, Meant }
import ./rules
import ./scene { Scene }
import ./suiting

// An action, with its verb as a position in the parser's list.
pub data Deed { verb: Int, things: Set<Text>, target: Text?, tool: Text?, skipped: Set<Text> }

pub fn Deed.ids(self) -> List<Text> { @things.keys() + [@target, @tool].filter_map(id => id) }

// What a pronoun means after this deed.
pub fn Deed.subjects(self) -> List<Text> {
  claim every id: Text {
    result.has(id) == if @things.is_empty() { (@target else @tool) == id } else { @things.has(id) }
  }

  if @things.is_empty() { @ids().first_items(1) } else { @things.keys() }
}

pub type Outcome = deed(Deed) | doubt(Role, Doubt)

// Whether there's nothing to choose between the two.
pub fn Outcome.is_like(self, other: Outcome) -> Bool {
  claim result == decisions.are_alike(self, other)

  match self {
    :deed(a) => other is :deed(b)
      and a.verb == b.verb
      and a.things == b.things
      and a.target == b.target
      and a.tool == b.tool
    :doubt(role, a) => other is :doubt(other_role, b)
      and role == other_role
      and a.at == b.at
      and a.said == b.said
      and a.wanted == b.wanted
      and a.options == b.options
  }
}

// Returns the deed, or else the first question that it waits on.
pub fn work_out(reading: Reading, scene: Scene, focus: Focus) -> Outcome fails Problem {
  claim if succeeds and result is :deed(deed) { rules.permits(reading, deed, scene, focus) }
  claim if succeeds and result is :doubt(role, doubt) {
    rules.may_doubt(reading, role, doubt, scene, focus)
  }

  claim if rules.has_lost_pronoun(reading, scene, focus) { fails :gone(_) }

  pronouns.check(reading, scene, focus)
  target = fill(reading, :target, Set(), scene, focus)
  tool = fill(reading, :tool, Set(), scene, focus)

  // "Put everything in the crate" doesn't mean the crate.
  spared = target.settled().union(tool.settled())
  things = fill(reading, :things, spared, scene, focus)
  if (target.refusal else tool.refusal else things.refusal) is some(problem) { fail problem }

  // In "all but one", "any" can only pass over the target and the tool once they're known.
  are_things_last =
    reading.slot(:things) is some(slot) and not slot.selection.excepted_numbers().is_empty()
  if things.doubt is some(doubt) and not are_things_last { return :doubt(:things, doubt) }
  if target.doubt is some(doubt) { return :doubt(:target, doubt) }
  if tool.doubt is some(doubt) { return :doubt(:tool, doubt) }
  if things.doubt is some(doubt) { return :doubt(:things, doubt) }
  :deed(Deed {
    verb: reading.verb,
    things: things.ids,
    target: target.only(),
    tool: tool.only(),
    skipped: things.skipped,
  })
}

// The target and the tool, where they fit and need no question.
pub fn target_and_tool(reading: Reading, scene: Scene, focus: Focus) -> Set<Text> {
  var ids = Set<Text>()
  for role in [Role.target, :tool] {
    filling = fill(reading, role, Set(), scene, focus) catch _ { continue }
    ids.add_all(filling.settled())
  }

  ids
}

data Filling {
  ids: Set<Text> = Set(),
  skipped: Set<Text> = Set(),
  doubt: Doubt? = none,
  // A problem with the slot's traits, which is only reported if the words of every slot fit.
  refusal: Problem? = none,
}

fn Filling.settled(self) -> Set<Text> {
  if @doubt is none { @ids } else { Set() }
}

fn Filling.only(self) -> Text? { @ids.keys().first() }

fn fill(reading: Reading, role: Role, spared: Set<Text>, scene: Scene, focus: Focus) -> Filling
    fails Problem {
  claim if succeeds and result.doubt is none and result.refusal is none {
    (every id: Text {
      is_meant = rules.fills(reading, role, id, spared.has(id), scene, focus)
      result.ids.has(id) == (is_meant and rules.suits_field(reading, role, id, scene))
        and result.skipped.has(id) == (is_meant and not rules.suits_field(reading, role, id, scene))
    })
      and (every id in result.skipped { rules.may_skip(reading, role, id, scene, focus) })
      and rules.is_field_settled(reading, role, scene, focus)
      and rules.is_filled(reading, role, result.ids.size)
  }

  claim if succeeds and result.doubt is some(doubt) and result.refusal is none {
    rules.may_doubt(reading, role, doubt, scene, focus)
  }

  slot = reading.slot(role) else return Filling {}
  var doubts = List<Doubt>()
  context = Context { scene, focus, choices: slot.choices }
  Meant { ids, by_phrase } =
    take resolve.resolve(slot.selection, :sparing(spared), context, edit doubts)
  if slot.role != :things
      and ((doubts.is_empty() and ids.size > 1) or slot.selection.counts_several()) {
    fail :only_one(slot.selection.full_text())
  }

  if slot.traits.is_empty() { return Filling { ids, doubt: doubts.first() } }
  doubt = suiting.review(slot, by_phrase, doubts, context) catch refusal {
    return Filling { ids, doubt: doubts.first(), refusal }
  }

  prove if doubts.is_empty() {
    every id in ids { scene.entries.has(id) }
  }

  prove every at, phrase in slot.selection.included {
    every id in ids {
      if doubts.is_empty() and phrase.quantity != :all and rules.means(phrase, id, context) {
        by_phrase[at].has(id) and rules.suits(id, slot.traits, scene)
      }
    }
  }

  var kept = ids
  skipped = suiting.skip(edit kept, slot.traits, scene)
  prove if doubts.is_empty() and not by_phrase.is_empty() {
    any id in by_phrase[0] { kept.has(id) }
  }

  prove if doubts.is_empty() { slot.role == :things or skipped.is_empty() }
  prove if doubts.is_empty() {
    every id in skipped { rules.may_skip(reading, role, id, scene, focus) }
  }

  Filling { ids: kept, skipped, doubt }
}
