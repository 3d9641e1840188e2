// Each piece's text and copies.
fn pieces(text: Str, burst: Labels, piece: Labels? = none, from: Int = 1) -> List<(Text, Int)> {
  batch = Batch.new(copy text.bytes, burst, piece, from)
  var found = List<(Text, Int)>(), next = batch.first
  while next < batch.labels.size {
    cut = batch.piece_at(next)
    found.push((cut.bytes.utf8_lossy(), cut.copies))
    next = cut.after
  }

  found
}

test "a piece has up to half the burst, rounded down, and at least one label" {
  (burst, sizes) = each((1, [1, 1, 1][..]), (3, [1, 1, 1][..]), (5, [2, 1][..]), (6, [3][..]))
  expect pieces("^XA^XZ".repeat(3), burst).map(piece => piece.1) == sizes
}

test "a label with more copies than a piece goes alone" {
  expect pieces("^XAa^XZ^XAb^PQ6^XZ^XAc^XZ^XAd^PQ2^XZ^XAe^XZ\n", 6, piece: 3)
    == [("^XAa^XZ", 1), ("^XAb^PQ6^XZ", 6), ("^XAc^XZ^XAd^PQ2^XZ", 3), ("^XAe^XZ\n", 1)]
}

test "labels that are left out take their bytes with them, and may have any number of copies" {
  expect pieces("~SD20^XAa^PQ9^XZ\n^XAb^XZ\n", 1, from: 2) == [("\n^XAb^XZ\n", 1)]
}

test "a batch that can't be fed is refused" {
  two = "^XA^PQ4^XZ^XA^PQ5^XZ"
  expect pieces(each("", "text"), 5) fails Refusal.no_label
  expect pieces(two, 5, from: each(-1, 0, 3)) fails Refusal.no_such_label(2)
  expect pieces(two, 5, piece: 6) fails Refusal.piece_too_large(5)
  expect pieces(two, 4, from: each(1, 2)) fails Refusal.label_too_large(2, 4)
  expect pieces("^XA^PQ1000001^XZ", 1_000_000) fails Refusal.label_too_large(1, 1_000_000)
}

type Few = Int where 1 <= it <= 6

test "the pieces are those that a plain packer makes" (copies: List<Few>, piece: Few, from: Few) {
  if from > copies.size { return }

  var text = "", expected = List<(Text, Int)>()
  for index, count in copies {
    label = "\n^XA^FD{index}^PQ{count}^XZ"
    text.add(label)
    if index + 1 < from { continue }
    if expected.last() is not some((_, held)) or held + count > piece { expected.push(("", 0)) }
    edit last = expected[expected.size - 1]
    last.0.add(label)
    last.1 += count
  }

  expect pieces(text, 6, piece, from) == expected
}
