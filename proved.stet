// Laws about several calls. This file is only here for its proofs, and users can't import it.
import ./mvregister { Context, Dot, Register, dots_decide_equality }

pub type Note = Register<Text, Text>

pub fn merged(a: Note, b: Note) -> Note {
  var both = copy a
  both.merge(b)
  both
}

pub proof fn merge_is_idempotent(a: Note) {
  claim merged(a, a) == a

  dots_decide_equality(merged(a, a), a)
}

pub proof fn merge_is_commutative(a: Note, b: Note) {
  require a.is_consistent_with(b)
  claim merged(a, b) == merged(b, a)

  dots_decide_equality(merged(a, b), merged(b, a))
}

pub proof fn merge_is_associative(a: Note, b: Note, c: Note) {
  claim merged(merged(a, b), c) == merged(a, merged(b, c))

  dots_decide_equality(merged(merged(a, b), c), merged(a, merged(b, c)))
}
