// The steps by which `tally_reads_back` is proved.
part of proved

// A tally's bytes are the only ones that are written by hand. Without gaps they're just a number's,
// as they were before saves. With gaps they're a byte string, which holds the record of those.
spec fn spells_tally(saved: [u8], tally: Tally) -> Bool {
  match tally {
    :up_to(last) => bytes.spells(saved, last)
    :gapped(gaps) => any inner: List<u8> {
      bytes.spells(inner, gaps.value) and bytes.spells(saved, inner)
    }
  }
}

pub fn write_tally(tally: Tally, edit out: List<u8>) {
  claim out.size >= old out.size and out[..old out.size] == old out
  claim spells_tally(out[old out.size..], tally)

  bytes.encode_to(tally, edit out)
  if tally is :gapped(gaps) {
    // This names the byte string that `spells_tally` says exists.
    inner = bytes.encode(gaps.value)
    prove out == old out + bytes.written(inner)
    prove bytes.spells(out[old out.size..], inner)
  }
}

// The prover only learns what a reader will find by seeing it found. So these two each read
// ahead by themselves, and then return what the real one does.
fn read_without_gaps(saved: [u8], edit at: Int, end: Int, last: Counter) -> Tally? {
  proved require 0 <= at <= end <= saved.size, bytes.spells(saved[at..end], last)
  claim result == Tally.up_to(last) and at == end

  var input = try bytes.In.of(saved, at)
  _ = input.int()
  bytes.try_decode_at<Tally>(saved, edit at)
}

fn read_with_gaps(saved: [u8], edit at: Int, end: Int, gaps: Gaps, inner: List<u8>) -> Tally? {
  proved require 0 <= at <= end <= saved.size
  proved require bytes.spells(inner, gaps), bytes.spells(saved[at..end], inner)
  claim result is some(:gapped(found)) and found.value == gaps and at == end

  var input = try bytes.In.of(saved, at), ahead = copy input, stop = 0
  contents = ahead.bytes()
  ahead.moved(edit stop)

  // A byte string that isn't empty comes next, so the reader doesn't take it for a number.
  prove contents == inner and stop == end and not inner.is_empty()
  has_contents = input.declares_at_most(0) is none
  prove has_contents

  bytes.try_decode_at<Tally>(saved, edit at)
}
