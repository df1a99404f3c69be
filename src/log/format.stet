// How the log is laid out:
//
//   signature | mark | version … seal | pin | version … seal | unpin | … | copy of the mark
//
// All but the signature are frames. A commit adds its versions and a seal, and syncs them. Only
// then does it move the mark, which says where the committed bytes end. So whatever is past the
// mark was never acknowledged and can be cut off, while a bad frame before it is damage and not a
// crash. A pin or an unpinning is added in the same way, but it's one frame and has no seal.
//
// A crash can tear the mark as it moves, so a commit writes the new mark after its seal as well.
// The next commit overwrites that copy. So a log that has lost its last commits doesn't end with
// one, and can't be mistaken for an older log whose mark was torn.
//
// The first seal is the horizon, even in a log from before anything asked for that. A new log's is
// 0. A vacuum's copy has a seal after its versions, for what was then the last commit. If its
// horizon is earlier, it begins with a seal for that.
part of log

const signature = "scout reports 1\n"
const mark_size = frame.header_size + 8
const first_entry = signature.size + mark_size

// A version as it's saved. A deletion has no text.
pub data Record { name: Text, commit: CommitNumber, text: Text? }

fn Record.version_at(self, place: Place) -> Version {
  text_checksum = if @text is some(text) { crc.crc32c(0, text) } else { 0 }
  Version { commit: @commit, is_deletion: @text is none, text_checksum, place }
}

type Entry =
  | version(Record)
  | seal(CommitNumber)  // ends a whole commit, and has its number
  | pin(name: Text, commit: CommitNumber)
  | unpin(name: Text)

Entry is Bytes { is_saved = true }

fn encode(entry: Entry) -> List<u8> { frame.wrap(bytes.encode(entry)) }

fn decode(framed: [u8]) -> Entry? { bytes.try_decode<Entry>(try frame.unwrap(framed)) }

fn mark_for(end: Size) -> List<u8> { frame.wrap(u64(end).le_bytes()) }

// Returns true if all that follows `end` is a copy of the mark for it.
fn ends_with_mark(file: io.File, end: Size) -> Bool {
  file.size() == end + mark_size and file.read_exact(end, mark_size) == mark_for(end)
}
