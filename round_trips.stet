// Laws about formats: what's written as JSON, as bytes or as a store's row reads back as it was.
part of proved

// Storing or sending a register changes nothing, and nor does a context's trip to a client and
// back. Stet's proof of its own lists doesn't apply to one that has a hand-written part, so putting
// the tallies' bytes together with the rest is left to tests.
pub fn register_reads_back(note: Note) {
  claim json.try_decode<Note>(json.encode(note)) == note
  tested claim bytes.try_decode<Note>(bytes.encode(note)) == note
}

pub fn context_reads_back(context: Context<Text>) {
  claim json.try_decode<Context<Text>>(json.encode(context)) == context
  tested claim bytes.try_decode<Context<Text>>(bytes.encode(context)) == context
}

pub fn reading_reads_back(reading: Reading<Text, Text>) {
  claim json.try_decode<Reading<Text, Text>>(json.encode(reading)) == reading
  tested claim bytes.try_decode<Reading<Text, Text>>(bytes.encode(reading)) == reading
}

// What goes into a store's row comes back whole. Like a store, these proofs need a type that has no
// hand-written part.
pub fn stored_register_reads_back(note: Note) {
  claim bytes.try_decode<StoredRegister<Text, Text>>(bytes.encode(note.to_stored()))?.load() == note
}

pub fn stored_context_reads_back(context: Context<Text>) {
  claim bytes.try_decode<StoredContext<Text>>(bytes.encode(context.to_stored()))?.load() == context
}

pub fn stored_reading_reads_back(reading: Reading<Text, Text>) {
  claim bytes.try_decode<StoredReading<Text, Text>>(bytes.encode(reading.to_stored()))?.load()
    == reading
}

// Any tally reads back from among any other bytes, and its reader stops just where they go on.
pub fn tally_reads_back(before: [u8], tally: Tally, after: [u8]) -> Bool {
  claim result

  var saved = copy before, at: Int = before.size
  write_tally(tally, edit saved)
  end = saved.size
  saved.extend(after)
  found = match tally {
    :up_to(last) => read_without_gaps(saved, edit at, end, last)
    :gapped(gaps) => read_with_gaps(saved, edit at, end, gaps.value, bytes.encode(gaps.value))
  }

  found == tally and at == end
}
