// Each label's text and copies.
fn split(text: Str) -> List<(Text, Int)> {
  var found = List<(Text, Int)>(), start = 0
  for label in labels_in(copy text.bytes) {
    found.push((text[start..label.end], label.copies))
    start = label.end
  }

  found
}

test "bytes outside labels go with the next label, or else the last" {
  expect split("~SD20\n^XAa^XZ\n^XAb^XZ^XZ\n") == [("~SD20\n^XAa^XZ", 1), ("\n^XAb^XZ^XZ\n", 1)]
}

test "a label runs from its first ^XA, in either case" {
  expect split("^^xA^PQ2^XA^^Xz^xa^xz") == [("^^xA^PQ2^XA^^Xz", 2), ("^xa^xz", 1)]
}

test "some inputs have no label" { expect split(each("", "^X", "^XZ", "XA^PQ2^XZ")).is_empty() }

test "a last label with no end is named" {
  expect split("^XA^XZ^XA^XZ^XA{each("", "cut sh", "^X")}") fails Unfinished { number: 3 }
}

test "the largest number after a label's ^PQ gives its copies" {
  (text, copies) = each(
    ("^XA^pq6,0,1,Y^XZ", 6),
    ("^XA^PQ002^PQ1^XZ", 2),
    ("^XA^PQ1^Pq12^XZ", 12),
    ("^XA^PQ0^XZ", 1),
    ("^XA^PQ,4^PQ+6^PQ^XZ", 1),
    ("^XA^PQ,4^PQ 5^PQ+6^PQ^XZ", 5),
    ("^XA^PQ\r\n1\t 2 ,3^XZ", 12),
    ("^PQ9^XA^XZ^PQ9", 1),
    ("^XA^PQ0000000000000000000000000000003^XZ", 3),
    ("^XA^PQ1000000^XZ", 1_000_000),
    ("^XA^PQ18446744073709551617^XZ", too_many),
  )

  expect split(text) == [(Text(text), copies)]
}

test "any byte but a digit, a space, a tab or a line break ends the number" {
  for code in 0..256 {
    byte = u8(code)
    if byte.is_digit() { continue }
    labels = labels_in(concat(["^XA^PQ", [byte], "3^XZ^XA^PQ2", [byte], "3^XZ"]))
    expected = if code is 9 | 10 | 13 | 32 { [3, 23] } else { [1, 2] }
    expect labels.map(label => Int(label.copies)) == expected
  }
}

table Token | text: Str {
  open      | "^XA"
  close     | "^xZ"
  label     | "^xa^Xz"
  quantity  | "^pQ"
  caret     | "^"
  x         | "X"
  a         | "a"
  z         | "Z"
  zero      | "0"
  seven     | "7"
  space     | " "
  blanks    | "\t\r\n"
  not_caret | "~XA>XZ"
}

// The model reads one command at a time, as a printer does, and only keeps a flag.
test "the labels are those that a plain reader finds" (tokens: List<Token>) {
  text = tokens.map(token => Text(token.text)).join("")
  var expected = List<(Text, Int)>(), pending = "", is_inside = false, copies = 1
  for index, command in text.split('^').list() {
    name = if index == 0 { "" } else { command.first_bytes(2).upper_ascii() }
    if index > 0 { pending.add("^") }
    if is_inside and name == "XZ" {
      expected.push((pending + command[..2], copies))
      pending = command[2..]
      is_inside = false
      copies = 1
      continue
    }

    pending.add(command)
    if name == "XA" { is_inside = true }
    if is_inside and name == "PQ" {
      packed = command.bytes.filter(byte => not " \t\r\n".has(byte))
      digits = packed[2..packed.skip(2, ascii_set("0123456789"))]
      if not digits.is_empty() {
        copies = max(copies, min(digits.to_int() else too_many, too_many))
      }
    }
  }

  if is_inside {
    expect split(text) fails Unfinished { number: expected.size + 1 }
  } else {
    if expected.size > 0 { expected[expected.size - 1].0.add(pending) }
    expect split(text) == expected
  }
}
