// Lemmas for the claims in transcript.stet.

part of transcript

proof fn copy_in_entries(transcript: Transcript, span: Span) {
  require span.start < span.end <= transcript.entries.size

  spec entries = transcript.entries
  spec before = spelled(entries[..span.start]) + gaps(entries[span.start].breaks)
  spec rest = spelled(entries[span.start + 1..span.end])
  spec selected = [Token.character(entries[span.start].text.bytes)] + rest

  claim copy_of(transcript.tokens, span)
    == repeated_byte('\t', indent(before, rest))
      + entries[span.start].text.bytes
      + rest.flat_map(token => shown(token, crossed(rest)))

  entry_position(transcript, span.start)
  entry_position(transcript, span.end - 1)
  prove copy_of(transcript.tokens, span) == copy_after(before, selected)
  character_crosses_nothing(entries[span.start].text, rest)
  prove indent(before, selected) == indent(before, rest)
}

proof fn character_crosses_nothing(text: Text, rest: [Token]) {
  claim crossed([Token.character(text.bytes)] + rest) == crossed(rest)
}

proof fn entry_position(transcript: Transcript, index: Int) {
  require 0 <= index < transcript.entries.size

  spec entries = transcript.entries
  spec before = spelled(entries[..index]) + gaps(entries[index].breaks)

  claim position(transcript.tokens, index) == before.size
  claim spelled(entries[..index + 1]) == before + [Token.character(entries[index].text.bytes)]
  claim spelled(entries[..index + 1]).is_prefix_of(transcript.tokens)

  prove entries == entries[..index + 1] + entries[index + 1..]
  prove transcript.tokens[..before.size] == before
  one_character_each(entries[..index])
  position_is(transcript.tokens, before.size)
}

proof fn one_character_each(entries: [Entry]) { claim characters(spelled(entries)) == entries.size }

proof fn has_row(entries: [Entry], depth: Int) {
  claim spelled(entries).has(:gap(:row, depth)) == any entry in entries {
    any each in entry.breaks { each.kind is :row and each.depth == depth }
  }
}
