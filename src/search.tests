// Two letters make overlaps common. Neither is text, as a message file's bytes needn't be.
fn bytes_of(bits: [Bool]) -> List<u8> {
  bits.map(bit => if bit { u8(0xff) } else { u8(0) })
}

type Short = List<Bool> where 1 <= it.size <= 5
type PieceSize = Int where 1 <= it <= 9

test "every occurrence is found once, at its offset, however the file is cut into pieces" (
  file: List<Bool>,
  first: Short,
  others: List<Short>,
  piece_size: PieceSize,
) {
  contents = bytes_of(file)
  known = KnownTexts.new([bytes_of(first)] + others.map(bits => bytes_of(bits)))

  var expected = List<Hit>()
  for offset in 0..contents.size {
    for text, bytes in known.texts {
      if contents[offset..].starts_with(bytes) { expected.push(Hit { offset, text }) }
    }
  }

  var scan = Scan {}, found = List<Hit>()
  for piece in contents.chunks(piece_size) { found.append(scan.add(known, piece)) }
  expect found + scan.finish(known) == expected
}
