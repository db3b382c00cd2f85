// Finds known message text in files of any size.
import error
import io
import extra/multi_search
import ./wording

pub type KnownTexts { texts: List<List<u8>>, longest: Size, searcher: multi_search.Searcher }
  claim every text in @texts { text.size <= @longest }

fn KnownTexts.new(given: [List<u8>]) -> KnownTexts {
  texts = Set.of(given).keys()
  longest =
    texts.map(text => text.size).max() else fail error.other("there's no text to search for")
  searcher = multi_search.compile(texts.map(text => text[..]), :overlapping, ignore_case: false)
    else fail error.other("there's too much text to search for")
  KnownTexts { texts, longest, searcher }
}

// Reads a file with one text on each line. They're bytes, since an old board's may not be UTF-8.
pub fn KnownTexts.load(path: Path) -> KnownTexts {
  var texts = List<List<u8>>()
  io.reader(path).each_line(line => if not line.trim().is_empty() { texts.push(line) })
  KnownTexts.new(texts)
}

// `text` is a position in the list of known texts.
data Hit { offset: Int, text: Int }

// One pass over a file. `window` has the bytes from `offset` on, where no hit is reported yet, and
// `contents` has all that has been read.
type Scan { window: List<u8> = [], offset: Int = 0, contents: ProofOnly<List<u8>> = proof_only([]) }
  claim 0 <= @offset <= @contents.size and @window == @contents[@offset..]

// Each hit's text is in the file, byte for byte, at the hit's offset.
spec fn KnownTexts.are_at(self, hits: [Hit], contents: [u8]) -> Bool {
  every hit in hits {
    @texts.get(hit.text) is some(text) and appears_at(contents, text, hit.offset)
  }
}

// Returns the hits that start in the window's first `count` bytes, and moves past those bytes.
fn Scan.advance(edit self, known: KnownTexts, count: Size) -> List<Hit> {
  require count <= @window.size
  claim known.are_at(result, @contents)
  claim @offset == old @offset + count and @contents == old @contents

  var hits = List<Hit>()
  known.searcher.each_end(@window, (end, text) => {
    invariant known.are_at(hits, @contents)

    // The library's overlapping search isn't proved, so each of its matches is checked.
    start = end - known.texts[text].size
    if @window[start..end] != known.texts[text] { panic("the searcher gave a false match") }
    if start < count { hits.push(Hit { offset: @offset + start, text }) }
  })

  @window.remove_range(0, count)
  @offset += count
  hits.sort_by(hit => (hit.offset, hit.text))
  hits
}

// The end of a piece is held back, since a text that starts there may go on in the next.
fn Scan.add(edit self, known: KnownTexts, piece: [u8]) -> List<Hit> {
  claim @contents == old @contents + piece and known.are_at(result, @contents)

  // It moves past an offset only once any text that starts there would have been read whole.
  claim every passed in old @offset..@offset {
    every text in known.texts { passed + text.size <= @contents.size }
  }

  @window.extend(piece)
  @contents = proof_only(@contents + piece)
  @advance(known, max(@window.size - known.longest, 0))
}

fn Scan.finish(edit self, known: KnownTexts) -> List<Hit> {
  claim @contents == old @contents and known.are_at(result, @contents)
  claim @offset == @contents.size

  @advance(known, @window.size)
}

fn KnownTexts.print(self, hits: [Hit], contents: ProofOnly<List<u8>>) -> Int {
  proved require @are_at(hits, contents)

  // Each line names a known text, and an offset that it's at.
  claim before Console.print(line) {
    any hit in hits {
      line == "  byte {hit.offset}: {wording.quoted(@texts[hit.text])}"
    }
  }

  for hit in hits {
    Console.print("  byte {hit.offset}: {wording.quoted(@texts[hit.text])}")
  }

  hits.size
}

// Prints every occurrence in order of offset, and returns how many there were. They come in
// batches, and `before_batch` is called after each has been read, and before it's printed.
pub fn KnownTexts.print_hits(self, file: io.File, before_batch: fn() fails io.Error) -> Int {
  var scan = Scan {}, count = 0
  file.read_with(piece => {
    hits = scan.add(self, piece)
    if not hits.is_empty() { before_batch() }
    count += @print(hits, scan.contents)
  })

  last_hits = scan.finish(self)
  if not last_hits.is_empty() { before_batch() }
  count + @print(last_hits, scan.contents)
}

pub fn KnownTexts.print_hits_or_say_none(self, file: io.File) -> Int {
  count = @print_hits(file, () => {})
  if count == 0 { Console.print("  no known text") }
  count
}
