// Carries what was last spoken of from one utterance to the next.
import ./decide { Decision, Query }
import ./patterns { Pattern }
import ./problems { Problem }
import ./questions { Question }
import ./readings { Deed, Reading }
import ./resolve { Focus }
import ./scene { Scene }
import ./selections { Reader }
import ./words

// These bound the work that one utterance can cause.
pub data Limits { max_words: Int = 100, max_readings: Int = 200 }

pub type Step = act(Deed) | ask(Question)

pub type Dialog { limits: Limits, patterns: List<Pattern> = [], focus: Focus = Map() }

pub fn Dialog.new(limits: Limits) -> Dialog { Dialog { limits } }

pub fn Dialog.add_pattern(edit self, text: Str, verb: Int) {
  @patterns.push(patterns.parse(text, verb, @patterns))
}

pub fn Dialog.mention(edit self, ids: [Text], scene: Scene) {
  @focus = Map.of(ids, id => (id, scene.label(id)))
}

pub fn Dialog.hear(edit self, text: Str, scene: Scene) -> Step fails Problem {
  spoken = words.split(text)
  if spoken.size > @limits.max_words { fail :too_long(@limits.max_words) }
  var reader = Reader(@without_please(spoken), scene, @limits.max_readings)
  command = readings.read_command(@patterns, edit reader)
  match decide.decide(command, scene, @focus) {
    :act(deed) => {
      if not deed.ids().is_empty() { @mention(deed.subjects(), scene) }
      :act(deed)
    }
    :ask(query) => :ask(questions.word(query, scene))
  }
}

fn Dialog.without_please(self, said: [Text]) -> [Text] {
  if @patterns.any(pattern => pattern.parts.any(part => part.accepts("please"))) { return said }
  start = said.find_where(is_content) else return []
  last = said.find_last_where(is_content) else return []
  said[start..last + 1]
}

fn is_content(word: Text) -> Bool { word != "please" and word != "," }
