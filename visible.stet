// Turns a short English command, such as "move the two red boxes except the small one to the top
// shelf", into an action on the things that are present, or into a question.

pub module

import ./dialog { Dialog }
import ./outcomes { Deed }
import ./patterns
import ./problems
import ./questions
import ./rules
import ./scene

pub type Scene = scene.Scene
pub type Thing = scene.Thing
pub type Location = scene.Location
pub type Relation = scene.Relation
pub type SceneError = scene.SceneError
pub type PatternError = patterns.PatternError
pub type PatternFault = patterns.PatternFault
pub type Limits = dialog.Limits
pub type Question = questions.Question
pub type Option = questions.Option
pub type Problem = problems.Problem
pub type Mention = problems.Mention

// The ids that fill a pattern's slots. `things` is for <thing> or <things>, and has no id twice. A
// slot's field is empty only if the pattern has no such slot.
pub data Action<Verb: Owned> {
  verb: Verb,
  things: List<Text> = [],
  target: Text? = none,
  tool: Text? = none,
  // What a plural such as "the doors" left out only because it lacks the slot's traits.
  skipped: List<Text> = [],
}

pub type Reply<Verb: Owned> =
  | action(Action<Verb>)
  | question(Question)  // Pass the person's answer to `hear`.
  | problem(Problem)
  | canceled  // The person answered a question with "never mind" or the like.

// One person's side of a conversation. It remembers what "it" means and any open question, so give
// each person a copy.
pub type Parser<Verb: Owned + Copy + Equal> { verbs: List<Verb>, dialog: Dialog }
  claim every pattern in @dialog.patterns { 0 <= pattern.verb < @verbs.size }
  // Nothing else changes what a pronoun means.
  claim every pub method except [hear, mention] { identical(@dialog.focus, old @dialog.focus) }

pub fn Parser.new(limits: Limits = Limits {}) -> Parser<Verb> {
  claim rules.is_only_on(result.dialog.focus, []) and result.question() is none

  Parser { verbs: [], dialog: Dialog(limits) }
}

// Adds a way to say a verb, such as "move|put <things> to|on <target>". The slots are <things>,
// which takes any number, and <thing>, <target> and <tool>, which take one each. A slot may
// name traits, as <tool:opener|magic> does, and then only takes things that have one of them.
pub fn Parser.add(edit self, take verb: Verb, pattern: Str) fails PatternError {
  // Each pattern stays with the verb that it was added for.
  claim (old @verbs).is_prefix_of(@verbs) and (old @dialog.patterns).is_prefix_of(@dialog.patterns)
  claim if succeeds {
    @dialog.patterns.last() is some(added) and @verbs[added.verb] == old verb
  }

  @dialog.add_pattern(pattern, @verbs.find(verb) else @verbs.size)
  @verbs.push_unique(verb)
}

// Interprets a command, or an answer to the open question, against the things that are present now.
// A new command replaces the question.
pub fn Parser.hear(edit self, text: Str, present: Scene) -> Reply<Verb> {
  claim if result is :action(action) {
    (every id in action.things { present.has(id) })
      and (if action.target is some(target) { present.has(target) })
      and (if action.tool is some(tool) { present.has(tool) })
  }

  // The rules of NOTES.md, in the terms of dialog_rules.stet.
  spec before = old @dialog
  claim match result {
    :action(action) => any deed: Deed {
      is_action_for(action, deed, @verbs)
        and rules.fills_pattern(deed, @dialog.patterns, present)
        and before.may_take(:act(deed), @dialog, text, present)
    }
    :question(question) => before.may_take(:ask(question), @dialog, text, present)
    :canceled => before.may_take(:canceled, @dialog, text, present)
    :problem(_) => before.is_undisturbed(@dialog)
  }

  claim if before.hears_of_lost(text, present) { result is :problem(:gone(_)) }
  claim if before.hears_at_dead_end(text, present) {
    result is :problem(:gone(_)) and @question() is none
  }

  claim identical(@verbs, old @verbs) and @dialog.patterns == before.patterns

  step = @dialog.hear(text, present) catch problem { return :problem(problem) }
  match step {
    :act(deed) => :action(Action {
      verb: @verbs[deed.verb],
      things: deed.things.keys(),
      target: deed.target,
      tool: deed.tool,
      skipped: deed.skipped.keys(),
    })
    :ask(question) => :question(question)
    :canceled => :canceled
  }
}

spec fn is_action_for<Verb: Owned + Copy + Equal>(
  action: Action<Verb>,
  deed: Deed,
  verbs: [Verb],
) -> Bool {
  0 <= deed.verb < verbs.size
    and identical(action.verb, verbs[deed.verb])
    and action.things.all_distinct(id => id)
    and action.things.size == deed.things.size
    and (every id: Text { action.things.has(id) == deed.things.has(id) })
    and action.target == deed.target
    and action.tool == deed.tool
    and action.skipped.all_distinct(id => id)
    and every id: Text { action.skipped.has(id) == deed.skipped.has(id) }
}

// Returns the question that's waiting for an answer. One stays open after an answer that won't do.
pub fn Parser.question(self) -> Question? { @dialog.question() }

// Drops the open question and its command, as when the person has taken too long to answer.
pub fn Parser.cancel(edit self) {
  claim @question() is none

  @dialog.cancel()
}

// Makes "it" and "them" mean these things, as when the program has just spoken of them. The last
// action's target and tool are forgotten.
pub fn Parser.mention(edit self, ids: [Text], present: Scene) {
  claim rules.is_only_on(@dialog.focus, ids)
  claim @question() == (old self).question()

  @dialog.mention(ids, present)
}
