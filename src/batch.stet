// A file of labels that's fit to feed, and how it's cut into pieces. Labels are counted from 0
// here, and from 1 in all that the user gives or sees.
import ./bucket { Labels }
import ./zpl { Input, Label }

pub type Refusal =
  | no_label
  | no_such_label(total: Int)
  | piece_too_large(burst: Labels)
  | label_too_large(number: Int, burst: Labels)

pub type Batch {
  pub readonly input: Input,
  pub readonly labels: List<Label>,
  pub readonly first: Size,          // the first label that's to be sent
  pub readonly most_copies: Labels,  // in a piece of more than one label
}
  claim zpl.are_labels_of(@input, @labels) and @first < @labels.size

// The labels in `first..after`.
pub data Piece { first: Size, after: Size, copies: Labels, bytes: [u8] }

pub fn Batch.new(take input: Input, burst: Labels, piece: Labels?, from: Int) -> Batch {
  claim if succeeds {
    result.input == old input
      and result.first == from - 1
      and result.most_copies == (piece else max(burst / 2, 1))
  }

  // Nothing that's to be sent is too large for the bucket.
  claim if succeeds {
    result.most_copies <= burst
      and every index in result.first..result.labels.size { result.labels[index].copies <= burst }
  }

  labels = zpl.labels_in(input)
  if labels.is_empty() { fail Refusal.no_label }
  if not 1 <= from <= labels.size { fail Refusal.no_such_label(labels.size) }

  most_copies = piece else max(burst / 2, 1)
  if most_copies > burst { fail Refusal.piece_too_large(burst) }

  first = from - 1
  for index in first..labels.size {
    if labels[index].copies > burst { fail Refusal.label_too_large(index + 1, burst) }
  }

  Batch { input, labels, first, most_copies }
}

// Where a label's bytes start. For the one after the last, that's the end of the input.
fn Batch.start_of(self, index: Size) -> Size {
  if index == 0 { 0 } else { @labels[index - 1].end }
}

// As many labels from this one on as fit in a piece, or this one alone if it has too many copies.
pub fn Batch.piece_at(self, first: Size) -> Piece {
  require @first <= first < @labels.size

  // It has whole labels, with just their bytes, and pays for all their copies.
  claim result.first == first and first < result.after <= @labels.size
  claim result.bytes == @input[zpl.start_of(@labels, first)..zpl.start_of(@labels, result.after)]
  claim result.copies == @labels[first..result.after].sum(label => label.copies)

  // It's within the size unless it's one label, and the next label wouldn't fit.
  claim result.copies <= @most_copies or result.after == first + 1
  claim result.after == @labels.size or result.copies + @labels[result.after].copies > @most_copies

  var copies: Labels = @labels[first].copies, after = first + 1
  while after < @labels.size and copies + @labels[after].copies <= @most_copies {
    copies += @labels[after].copies
    after += 1
  }

  Piece { first, after, copies, bytes: @input[@start_of(first)..@start_of(after)] }
}

// Takes pieces as `feed` does, each from where the one before ended, and stops after any number of
// them. Joined, they're just the input from the chosen label up to the first that wasn't sent, or
// to its very end. So nothing is lost or repeated, either then or by going on from that label.
pub fn pieces_join_up(batch: Batch, count: Size) -> ProofOnly<Bool> {
  claim result

  spec start = zpl.start_of(batch.labels, batch.first)
  spec var joined: [u8] = []
  var next = batch.first
  for _ in 0..count {
    // What's been sent is always the input up to the next label.
    invariant batch.first <= next <= batch.labels.size
    invariant start <= zpl.start_of(batch.labels, next) <= batch.input.size
    invariant joined == batch.input[start..zpl.start_of(batch.labels, next)]

    if next == batch.labels.size { break }
    piece = batch.piece_at(next)
    spec joined = joined + piece.bytes
    next = piece.after
  }

  spec end = if next == batch.labels.size {
    batch.input.size
  } else {
    zpl.start_of(batch.labels, next)
  }

  proof_only(joined == batch.input[start..end])
}
