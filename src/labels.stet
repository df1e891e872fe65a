// The labels that a node has in memory. They're never saved or sent, only rebuilt from the log.
import ./log_entries { Change, Entry, Word, label_after, label_left, touches }

// A sentence with no labels is left out, so that equal labels compare equal.
pub type Labels { by_sentence: Map<Int, Map<Int, Text>> = Map() }

pub fn Labels.new() -> Labels {
  claim every word: Word { result.get(word) is none }

  Labels {}
}

pub fn Labels.get(self, word: Word) -> Text? {
  sentence = try @by_sentence.get(word.sentence)
  try sentence.get(word.position)
}

// Whether a change would replace or remove one of these labels.
pub fn Labels.are_touched_by(self, change: Change) -> Bool {
  match change {
    :set(word, _) | :delete(word) => @get(word) is not none
    :reset(sentence) => @by_sentence.has(sentence)
    :begin_term | :join(_) | :retire(_) => false
  }
}

pub fn Labels.apply(edit self, change: Change) {
  claim every word: Word {
    @get(word) == if touches(change, word) { label_left(change) } else { (old self).get(word) }
  }

  match change {
    :set(word, label) => @by_sentence.get_or_insert(word.sentence, Map()).put(word.position, label)
    :delete(word) => {
      edit sentence = @by_sentence.get(word.sentence) else return
      _ = sentence.swap_remove(word.position)
      if sentence.is_empty() { _ = @by_sentence.swap_remove(word.sentence) }
    }
    :reset(sentence) => _ = @by_sentence.swap_remove(sentence)
    :begin_term | :join(_) | :retire(_) => {}
  }
}

pub fn replay(entries: [Entry]) -> Labels {
  claim every word: Word { result.get(word) == label_after(entries, word) }

  var labels = Labels.new()
  for entry in entries { labels.apply(entry.change) }

  labels
}

// Every label, in the order of the corpus.
pub fn Labels.list(self) -> List<(Word, Text)> {
  claim every word: Word, label: Text { result.has((word, label)) == (@get(word) == label) }

  var labeled = List<(Word, Text)>()
  for sentence, labels in @by_sentence {
    invariant every pair in labeled { @get(pair.0) == pair.1 }
    invariant every word: Word {
      if not _rest.has(word.sentence) and @get(word) is some(label) { labeled.has((word, label)) }
    }

    spec earlier = labeled
    for position, label in labels {
      invariant every pair in labeled { @get(pair.0) == pair.1 }
      invariant every pair in earlier { labeled.has(pair) }
      invariant every done, given in labels {
        _rest.has(done) or labeled.has((Word { sentence, position: done }, given))
      }

      labeled.push((Word { sentence, position }, label))
    }
  }

  labeled.sort_by(((word, _)) => (word.sentence, word.position))
  labeled
}
