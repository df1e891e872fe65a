// How a log's segments add up to one list of entries.
part of log

proof fn joined_has(segments: [Segment]) {
  claim every entry in joined(segments) {
    any segment in segments { segment.entries.has(entry) }
  }

  claim every segment in segments {
    every entry in segment.entries { joined(segments).has(entry) }
  }
}

proof fn joined_is_in_order(segments: [Segment], last: Int) {
  require are_in_order(segments, last)
  claim is_in_order(joined(segments))
  decreases segments.size

  if segments.size > 0 { joined_is_in_order(segments[..segments.size - 1], last) }
}

proof fn joined_around(segments: [Segment], at: Int) {
  require 0 <= at < segments.size
  claim joined(segments)
    == joined(segments[..at]) + segments[at].entries + joined(segments[at + 1..])
}

// A search that stops at this entry has found the start of its range, or all of it if it's past it.
proof fn found_so_far(segments: [Segment], at: Int, next: Int, after: Int, through: Int) {
  require 0 <= at < segments.size, 0 <= next < segments[at].entries.size
  require is_in_order(joined(segments))

  spec found = between(joined(segments[..at]), after, through)
    + between(segments[at].entries[..next], after, through)
  claim found.is_prefix_of(between(joined(segments), after, through))
  claim if segments[at].entries[next].number > through {
    found == between(joined(segments), after, through)
  }

  joined_around(segments, at)
}

proof fn prefix_is_between(entries: [Entry], after: Int, end: Int, prefix: [Entry]) {
  require is_in_order(entries), prefix.size > 0, prefix.is_prefix_of(between(entries, after, end))

  spec through = prefix[prefix.size - 1].number
  claim after < through <= end and prefix == between(entries, after, through)

  same_entries(prefix, between(entries, after, through))
}

proof fn term_after_starts(terms: [TermStart], started: Int, number: Int) {
  require 0 <= started <= terms.size, started == 0 or terms[started - 1].first <= number
  require every at in started..terms.size { terms[at].first > number }
  claim term_of(terms, number) == if started == 0 { 0 } else { terms[started - 1].term }
}

proof fn later_terms_are_ignored(terms: [TermStart], kept: Int, number: Int) {
  require 0 <= kept <= terms.size, every at in kept..terms.size { terms[at].first > number }
  claim term_of(terms[..kept], number) == term_of(terms, number)
}

proof fn start_is_kept(own: [Entry], sent: [Entry], cut: Int, through: Int) {
  require through <= cut
  claim between(between(own, 0, cut) + sent.filter(entry => entry.number > cut), 0, through)
    == between(own, 0, through)
}

pub proof fn stored_by_segment(log: Log) {
  claim every entry in log.stored() {
    any segment in log.segments { segment.entries.has(entry) }
  }

  claim every segment in log.segments {
    every entry in segment.entries { log.stored().has(entry) }
  }
}

proof fn joined_without_labels(was: [Segment], now: [Segment], words: Set<Word>, through: Int) {
  require now.size == was.size
  require every at in 0..now.size {
    now[at].entries == without_labels(was[at].entries, words, through)
  }

  claim joined(now) == without_labels(joined(was), words, through)
  decreases now.size

  if now.size > 0 {
    joined_without_labels(was[..was.size - 1], now[..now.size - 1], words, through)
  }
}

spec fn leave_alone(entries: [Entry], word: Word, through: Int) -> Bool {
  every entry in entries { entry.number > through or not touches(entry.change, word) }
}

proof fn later_entries_are_ignored(earlier: [Entry], later: [Entry], word: Word, through: Int) {
  require leave_alone(later, word, through)
  claim label_after(between(earlier + later, 0, through), word)
    == label_after(between(earlier, 0, through), word)
  decreases later.size

  if later.size > 0 {
    later_entries_are_ignored(earlier, later[..later.size - 1], word, through)
  }
}

proof fn no_edit_no_label(segments: [Segment], word: Word, through: Int) {
  require every segment in segments { leave_alone(segment.entries, word, through) }
  claim label_after(between(joined(segments), 0, through), word) is none

  later_entries_are_ignored([], joined(segments), word, through)
}

proof fn last_edit_decides(segments: [Segment], at: Int, next: Int, word: Word, through: Int) {
  require 0 <= at < segments.size, 0 <= next < segments[at].entries.size

  spec entries = segments[at].entries

  require 0 < entries[next].number <= through, touches(entries[next].change, word)
  require leave_alone(entries[next + 1..], word, through)
  require every later in at + 1..segments.size {
    leave_alone(segments[later].entries, word, through)
  }

  claim label_after(between(joined(segments), 0, through), word) == label_left(entries[next].change)

  joined_around(segments, at)
  earlier = joined(segments[..at]) + entries[..next] + [entries[next]]
  later = entries[next + 1..] + joined(segments[at + 1..])
  later_entries_are_ignored(earlier, later, word, through)
}
