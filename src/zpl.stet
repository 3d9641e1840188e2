// Finds the labels in a ZPL file. Only ^XA, ^XZ and ^PQ are interpreted.
import ./bucket { max_labels }

pub const max_input_bytes = 256 << 20

pub type Input = List<u8> where it.size <= max_input_bytes

// Stands for any number of copies that's too large for every burst.
const too_many = max_labels + 1

pub type Copies = u32 where 1 <= it <= too_many

// A label's bytes start where those of the one before it end. Its fields are narrow because the
// largest input has over 44 million labels.
pub data Label { end: u32, copies: Copies }

// The label with this number, counting from 1, has no ^XZ.
pub data Unfinished { number: Int }

// Whether a caret and then these two letters are at this position, in either case.
fn is_mark(input: Input, at: Size, first: u8, second: u8) -> Bool {
  at + 3 <= input.size
    and input[at] == '^'
    and input[at + 1].lower_ascii() == first
    and input[at + 2].lower_ascii() == second
}

fn find_mark(input: Input, from: Size, first: u8, second: u8) -> Size? {
  for at in from..input.size {
    if is_mark(input, at, first, second) { return at }
  }

  none
}

// The number that the digits from this position spell, or 0 if there are none.
fn number_at(input: Input, from: Size) -> Int {
  var number = 0, at = from
  while at < input.size and input[at].is_digit() {
    number = min(number * 10 + Int(input[at] - '0'), too_many)
    at += 1
  }

  number
}

// The copies that a label prints, given the positions of its ^XA and its ^XZ.
fn copies_between(input: Input, open: Size, close: Size) -> Copies {
  var copies = 1
  for at in open..close {
    if is_mark(input, at, 'p', 'q') { copies = max(copies, number_at(input, at + 3)) }
  }

  u32(copies)
}

// Bytes outside labels belong to the label that follows, or to the last one if none does.
pub fn labels_in(input: Input) -> List<Label> {
  var labels = List<Label>(), end: Size = 0
  while find_mark(input, end, 'x', 'a') is some(open) {
    close = find_mark(input, open, 'x', 'z') else fail Unfinished { number: labels.size + 1 }
    end = close + 3
    labels.push(Label { end: u32(end), copies: copies_between(input, open, close) })
  }

  if labels.size > 0 { labels[labels.size - 1].end = u32(input.size) }
  labels
}
