// Refuses a file that changes while it's read, since the answers could mix two recordings.
//
// A file has changed if it no longer has the *stamp* that it had when it was opened. The refusal is
// an `io.Error` whose reason is `changed`. When to look depends on how the file is read:
//
// - Nothing is printed for a stream until it ends. So `recording.judge` looks once, when its
//   reading ends or fails.
// - A large file is read twice, and `locate` prints during the second time. So `Pieces.fill` looks
//   after every read, and `locating.from_file` looks again after the last line is printed.
// - Cores read those pieces out of order, so any other failure is tried again in its turn. A change
//   never is, which `first_try` sees to.
// - A rewrite may keep the stamp. That goes unseen, unless a read comes up short, or
//   `redrawing.from_file` gets a pixel that the first reading ruled out.
import io
import system { FileTime }
import ./scanner { BadLine }

pub data Stamp { size: Size, modified: FileTime }

// Only a regular file has one, since a pipe's time changes with every write.
pub fn Stamp.of(stat: io.Stat) -> Stamp? {
  if stat.kind == :file { Stamp { size: stat.size, modified: stat.modified } } else { none }
}

// With no file, it's the stamp of standard input. That may be a file that `io.open_stdin` doesn't
// give, such as one that's partly read.
pub fn Stamp.of_input(file: io.File?) -> Stamp? {
  Stamp.of(if file is some(opened) { opened.stat() } else { try io.stat("/dev/stdin") })
}

// Returns false if the work fails, so that the caller can try it again. But it passes on a change,
// which might be undone before a second try, and would then be missed.
pub fn first_try(work: fn() fails BadLine | io.Error) -> Bool {
  work() catch e {
    if e is io.Error { reason: :changed, .. } { fail e }
    return false
  }

  true
}
