// Reads a recording of glimpses, in blocks of whole lines.
import io

const byte_order_mark = "\u{feff}"

// Passes on the lines as they arrive. Only the last may lack its newline.
pub fn each_block<E>(take input: io.Reader, use: fn([u8]) fails E) {
  var is_first = true
  loop {
    searched = input.buffered().size
    has_ended = input.fill(searched + 1) == searched
    text = input.buffered()
    end = if has_ended {
      searched
    } else {
      searched + 1 + (text[searched..].find_last('\n') else continue)
    }

    if end > 0 {
      use(if is_first { without_mark(text[..end]) } else { text[..end] })
    }

    if has_ended { return }
    input.skip(end)
    is_first = false
  }
}

// A byte-order mark with nothing after it still makes a line, which is blank.
fn without_mark(start: [u8]) -> [u8] {
  rest = start.strip_prefix(byte_order_mark) else return start
  if rest.is_empty() { "\n" } else { rest }
}
