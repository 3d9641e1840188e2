// A file of labels that's fit to feed, and how it's cut into pieces. Labels are counted from 0
// here, and from 1 in all that the user gives or sees.
import ./bucket { Labels }
import ./zpl { Input, Label }

pub type Refusal =
  | no_label
  | no_such_label(total: Int)
  | piece_too_large(burst: Labels)
  | label_too_large(number: Int, burst: Labels)

pub type Batch {
  pub readonly input: Input,
  pub readonly labels: List<Label>,
  pub readonly first: Size,          // the first label that's to be sent
  pub readonly most_copies: Labels,  // in a piece of more than one label
}

// The labels in `first..after`.
pub data Piece { first: Size, after: Size, copies: Labels, bytes: [u8] }

pub fn Batch.new(take input: Input, burst: Labels, piece: Labels?, from: Int) -> Batch {
  labels = zpl.labels_in(input)
  if labels.is_empty() { fail Refusal.no_label }
  if not 1 <= from <= labels.size { fail Refusal.no_such_label(labels.size) }

  most_copies = piece else max(burst / 2, 1)
  if most_copies > burst { fail Refusal.piece_too_large(burst) }

  first = from - 1
  for index in first..labels.size {
    if labels[index].copies > burst { fail Refusal.label_too_large(index + 1, burst) }
  }

  Batch { input, labels, first, most_copies }
}

// Where a label's bytes start. For the one after the last, that's the end of the input.
fn Batch.start_of(self, index: Size) -> Size {
  if index == 0 { 0 } else { @labels[index - 1].end }
}

// As many labels from this one on as fit in a piece, or this one alone if it has too many copies.
pub fn Batch.piece_at(self, first: Size) -> Piece {
  require @first <= first < @labels.size

  var copies: Labels = @labels[first].copies, after = first + 1
  while after < @labels.size and copies + @labels[after].copies <= @most_copies {
    copies += @labels[after].copies
    after += 1
  }

  Piece { first, after, copies, bytes: @input[@start_of(first)..@start_of(after)] }
}
