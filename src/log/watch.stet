// What a run remembers of its file, so that it notices a program that ignores the lock, as `cp`
// does.
part of log

// Any write to a file moves its stamp on, as finely as the disk's clock allows. `cp -p` can put
// `modified` back, but not `changed`.
data Stamp { size: Int, modified: FileTime, changed: FileTime }

fn Stamp.of(file: io.File) -> Stamp {
  details = file_details.metadata_of(file)
  Stamp { size: details.size, modified: details.modified, changed: details.changed }
}

// The last of the entries that the file should have. That's all that the current step has written,
// and the `tail_size` bytes before it, which a copy over the file would lose too.
data Tail { start: Size, end: Size, checksum: u32 }

const tail_size = 4096
const empty_tail = Tail { start: first_entry, end: first_entry, checksum: 0 }

fn Tail.read(file: io.File, end: Size) -> Tail {
  start = max(end - tail_size, first_entry)
  Tail { start, end, checksum: checksum_between(file, start, end) }
}

fn Tail.extend(edit self, entries: [u8]) {
  @end += entries.size
  @checksum = crc.crc32c(@checksum, entries)
}

fn Tail.is_in(self, file: io.File) -> Bool { checksum_between(file, @start, @end) == @checksum }

fn checksum_between(file: io.File, start: Size, end: Size) -> u32 {
  var checksum: u32 = 0
  for at in start..end by default_buffer_size {
    piece = file.read_exact(at, min(end - at, default_buffer_size)) else fail LogError.changed
    checksum = crc.crc32c(checksum, piece)
  }

  checksum
}
