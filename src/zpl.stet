// Finds the labels in a ZPL file. Only ^XA, ^XZ and ^PQ are interpreted.
import ./bucket { max_labels }

pub const max_input_bytes = 256 << 20

pub type Input = List<u8> where it.size <= max_input_bytes

// The input has more bytes than that.
pub data TooLarge {}

// Stands for any number of copies that's too large for every burst.
const too_many = max_labels + 1

pub type Copies = u32 where 1 <= it <= too_many

// A label's bytes start where those of the one before it end. Its fields are narrow because the
// largest input has over 44 million labels.
pub data Label { end: u32, copies: Copies }

// The label with this number, counting from 1, has no ^XZ.
pub data Unfinished { number: Int }

// The terms that the claims are written in. A mark's letters are given in lower case, and a capital
// comes 32 before its small letter.
spec fn has_mark(input: [u8], at: Int, first: u8, second: u8) -> Bool {
  0 <= at
    and at + 2 < input.size
    and input[at] == '^'
    and (input[at + 1] == first or input[at + 1] == first - 32)
    and (input[at + 2] == second or input[at + 2] == second - 32)
}

// The position of the next such mark, or the input's size if there's none.
spec fn next_mark(input: [u8], from: Int, first: u8, second: u8) -> Int {
  decreases input.size - from

  if from >= input.size { return input.size }
  if has_mark(input, from, first, second) {
    from
  } else {
    next_mark(input, from + 1, first, second)
  }
}

// What a number comes to once the digits from this position have been written after it. Spaces,
// tabs and line breaks are skipped, and any other byte ends it.
spec fn with_digits(number: Int, input: [u8], at: Int) -> Int {
  decreases input.size - at
  claim if number >= 0 { result >= number }

  if not (0 <= at < input.size) { return number }
  match input[at] {
    '0'..='9' => with_digits(number * 10 + input[at] - '0', input, at + 1)
    ' ' | '\t' | '\r' | '\n' => with_digits(number, input, at + 1)
    else => number
  }
}

// The largest number after a ^PQ in `from..to`, and at least 1.
spec fn quantity(input: [u8], from: Int, to: Int) -> Int {
  decreases to - from

  if to <= from { return 1 }
  earlier = quantity(input, from, to - 1)
  if has_mark(input, to - 1, 'p', 'q') {
    max(earlier, with_digits(0, input, to + 2))
  } else {
    earlier
  }
}

// Where a label's bytes start. For the one after the last, that's where they all end.
pub spec fn start_of(labels: [Label], index: Int) -> Int {
  if 0 < index <= labels.size { labels[index - 1].end } else { 0 }
}

// From `start` there's an ^XA and then an ^XZ, and the label has the copies that are asked for
// between them. It ends with that ^XZ, or with the input if no ^XA follows.
spec fn is_label(input: [u8], start: Int, label: Label) -> Bool {
  open = next_mark(input, start, 'x', 'a')
  close = next_mark(input, open, 'x', 'z')
  is_last = next_mark(input, close + 3, 'x', 'a') == input.size
  start < label.end <= input.size
    and close < input.size
    and label.copies == min(quantity(input, open, close), too_many)
    and label.end == if is_last { input.size } else { close + 3 }
}

// These are all the input's labels, in order, and they have all its bytes.
pub spec fn are_labels_of(input: [u8], labels: [Label]) -> Bool {
  if labels.is_empty() { return next_mark(input, 0, 'x', 'a') == input.size }
  start_of(labels, labels.size) == input.size
    and every index in 0..labels.size { is_label(input, start_of(labels, index), labels[index]) }
}

// Whether a caret and then these two letters are at this position, in either case.
fn is_mark(input: Input, at: Size, first: u8, second: u8) -> Bool {
  require 'a' <= first <= 'z' and 'a' <= second <= 'z'
  claim result == has_mark(input, at, first, second)

  at + 3 <= input.size
    and input[at] == '^'
    and input[at + 1].lower_ascii() == first
    and input[at + 2].lower_ascii() == second
}

fn find_mark(input: Input, from: Size, first: u8, second: u8) -> Size? {
  require 'a' <= first <= 'z' and 'a' <= second <= 'z'
  claim (result else input.size) == next_mark(input, from, first, second)
  claim if result is some(at) { from <= at and at + 3 <= input.size }

  for at in from..input.size {
    if is_mark(input, at, first, second) { return at }
  }

  none
}

// The number that the digits from this position spell, whatever blanks are before or among them, or
// 0 if there are none.
fn number_at(input: Input, from: Size) -> Int {
  claim result == min(with_digits(0, input, from), too_many)

  var number = 0, at = from
  while at < input.size and input[at] is '0'..='9' | ' ' | '\t' | '\r' | '\n' {
    invariant min(with_digits(number, input, at), too_many)
      == min(with_digits(0, input, from), too_many)

    if input[at].is_digit() { number = min(number * 10 + Int(input[at] - '0'), too_many) }
    at += 1
  }

  number
}

// The copies that a label prints, given the positions of its ^XA and its ^XZ.
fn copies_between(input: Input, open: Size, close: Size) -> Copies {
  claim result == min(quantity(input, open, close), too_many)

  var copies = 1
  for at in open..close {
    if is_mark(input, at, 'p', 'q') { copies = max(copies, number_at(input, at + 3)) }
  }

  u32(copies)
}

// Bytes outside labels belong to the label that follows, or to the last one if none does.
pub fn labels_in(input: Input) -> List<Label> {
  claim if succeeds { are_labels_of(input, result) }

  var labels = List<Label>(), next = find_mark(input, 0, 'x', 'a')
  while next is some(open) {
    invariant (next else input.size) == next_mark(input, start_of(labels, labels.size), 'x', 'a')
    invariant if next is some(at) {
      start_of(labels, labels.size) <= at < input.size
    } else {
      labels.is_empty() or start_of(labels, labels.size) == input.size
    }

    invariant every index in 0..labels.size {
      is_label(input, start_of(labels, index), labels[index])
    }

    close = find_mark(input, open, 'x', 'z') else fail Unfinished { number: labels.size + 1 }
    next = find_mark(input, close + 3, 'x', 'a')
    end = if next is none { input.size } else { close + 3 }
    labels.push(Label { end: u32(end), copies: copies_between(input, open, close) })
  }

  labels
}
