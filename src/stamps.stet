// Tells whether a file has changed, by its size and its modification time.
import io
import system { FileTime }

pub data Stamp { size: Size, modified: FileTime }

// Only a regular file has one, since a pipe's time changes with every write.
pub fn Stamp.of(stat: io.Stat) -> Stamp? {
  if stat.kind == :file { Stamp { size: stat.size, modified: stat.modified } } else { none }
}
