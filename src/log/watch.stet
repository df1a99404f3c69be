// What a run remembers of its file, so that it notices a program that ignores the lock, as `cp`
// does.
part of log

// Any write to a file moves its stamp on, as finely as the disk's clock allows. `cp -p` can put
// `modified` back, but not `changed`.
data Stamp { size: Int, modified: FileTime, changed: FileTime }

fn Stamp.of(file: io.File) -> Stamp {
  details = file_details.metadata_of(file)
  Stamp { size: details.size, modified: details.modified, changed: details.changed }
}

// What the file should have from `start` up to `written_size`. That's all that the current step has
// written, and the last `tail_size` bytes before it, which a copy over the file would lose too.
data Tail { start: Size, checksum: u32 }

const tail_size = 4096

fn read_tail(file: io.File, end: Size) -> Tail {
  start = max(end - tail_size, first_entry)
  Tail { start, checksum: checksum_between(file, start, end) }
}

fn checksum_between(file: io.File, start: Size, end: Size) -> u32 {
  var checksum: u32 = 0
  for at in start..end by default_buffer_size {
    piece = file.read_exact(at, min(end - at, default_buffer_size)) else fail LogError.changed
    checksum = crc.crc32c(checksum, piece)
  }

  checksum
}
