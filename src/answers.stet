// What the proofs about a report assume of the old module. None of this is built.
import ./legacy { Kind, Legacy, Part, Unit, Value }

// All that the module would say for one kind, whether or not it's asked: its label for each value,
// its words for each list of parts and its plural for each unit. The claims hold for every such
// table.
pub spec data Answers {
  labels: SpecMap<Int, Text>,
  words: SpecMap<List<Part>, Text>,
  plurals: SpecMap<Unit, Text>,
}

pub spec fn Answers.old_label(self, value: Int) -> Text { @labels.get(value) else "" }

pub spec fn Answers.words_for(self, parts: [Part]) -> Text { @words.get(parts) else "" }

pub spec fn Answers.plural(self, unit: Unit) -> Text { @plurals.get(unit) else "" }

// Each call so far was answered from this table, so the same question always got the same answer.
pub spec fn Answers.were_given(self, kind: Kind) -> Bool {
  every Legacy.label(asked, value) returned label { asked != kind or label == @old_label(value) }
    and every Legacy.words(asked, parts) returned text {
      asked != kind or text == @words_for(parts)
    }
    and every Legacy.plural(asked, unit) returned word { asked != kind or word == @plural(unit) }
}

// The values that have one old label are all in a row.
pub spec fn Answers.never_come_back(self) -> Bool {
  every first: Value {
    every last: Value {
      every between in first..=last {
        if @old_label(first) == @old_label(last) { @old_label(between) == @old_label(first) }
      }
    }
  }
}

// What the claims about a report's spans and summary assume.
pub spec fn Answers.can_be_trusted(self, kind: Kind) -> Bool {
  @were_given(kind) and @never_come_back()
}
