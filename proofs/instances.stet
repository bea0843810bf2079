// A generic function's claims are only proved for the types and closures that it's given. These
// calls are here to give it some, and promise nothing more to the package's users.
part of proved

pub fn resolve_by_joining(edit note: Note, replica: Text) {
  claim if (old note).seen_from(replica) < Int.max_value() { succeeds }

  note.resolve(replica, values => values.join(" "))
}

pub data Undecided {}

// This one's closure can fail.
pub fn resolve_if_all_equal(edit note: Note, replica: Text) -> List<Text> {
  claim if fails { identical(note, old note) }

  // Nobody's text is lost, and no conflict remains.
  claim if succeeds {
    result.size <= 1 and every text in (old note).read().values { result.has(text) }
  }

  note.resolve(replica, values => {
    first = values.first() else fail Undecided {}
    if values.any(value => value != first) { fail Undecided {} }
    first
  })

  note.read().values
}

pub fn read_sizes(note: Note) -> List<Int> {
  claim result == note.read().values.map(value => value.size)

  note.read_as(value => value.size).values
}

pub fn read_copies(note: Note) -> Reading<Text, Text> {
  claim result == note.read()

  note.read_as(value => copy value)
}

// An importer's own claim has ours proved again for its types, and these two kinds need extra
// steps.
pub fn merge_unusual_types(
  edit marks: Register<Text, ()>,
  edit by_path: Register<(List<Text>, Int), Text>,
) {
  marks.merge(copy marks)
  by_path.merge(copy by_path)
}
