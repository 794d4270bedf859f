// Proposes smaller versions of a descriptor, however malformed it is.
//
// Just deleting bytes would break the length of every record around them, and a parser would then
// stop at that instead of at its bug. So most cuts also correct those lengths and a count. Nothing
// here has to be right for a reproducer to be, since the shrinker tests every proposal.
import ./descriptor { Kind, count_offset, declared_length, header_size, kind_offset }

data Range { from: Int, to: Int }

fn Range.size(self) -> Int { @to - @from }

// Where a record seems to be, and the position of its parent in the list of spans.
data Span { range: Range, parent: Int?, items: List<Range> = [] }

// Which of the lengths around a cut are lowered. A false one may be the very thing that the parser
// fails on, by its exact value or by how far off it is.
type Lengths = every_one | true_ones | unchanged

// Replaces `range` with `kept`, which is a part of it, and takes `items` off the nearest count.
data Cut { range: Range, lengths: Lengths, items: Int = 0, kept: Range = Range { from: 0, to: 0 } }

// The cuts that remove the most come first, and those of one size go from front to back.
fn Cut.rank(self) -> (Int, Int) { (@kept.size() - @range.size(), @range.from) }

pub type Cuts { bytes: List<u8>, spans: List<Span>, cuts: List<Cut> }

pub fn Cuts.of(bytes: [u8]) -> Cuts {
  spans = find_spans(bytes)
  var cuts = List<Cut>()
  for lengths in Lengths.all {
    for span in spans {
      for run in runs(span.items.size) {
        range = Range { from: span.items[run.from].from, to: span.items[run.to - 1].to }
        cuts.push(Cut { range, lengths, items: run.size() })
        cuts.push(Cut { range, lengths })
      }

      // A record's items all take its place, so its parent gains all but one.
      if span.items.size > 1 {
        kept = Range { from: span.items[0].from, to: span.range.to }
        cuts.push(Cut { range: span.range, lengths, kept, items: 1 - span.items.size })
      }

      for range in ancestors(spans, span) { cuts.push(Cut { range, lengths, kept: span.range }) }
    }

    for range in runs(bytes.size) { cuts.push(Cut { range, lengths }) }
  }

  cuts.sort_by(cut => cut.rank())
  Cuts { bytes, spans, cuts }
}

pub fn Cuts.count(self) -> Size { @cuts.size }

// Returns the position of the first cut that doesn't rank before one of another descriptor's.
pub fn Cuts.position_like(self, other: Cuts, index: Int) -> Size {
  @cuts.partition_point(cut => cut.rank() < other.cuts[index].rank())
}

// Returns the descriptor that one of the cuts leaves.
pub fn Cuts.apply(self, index: Int) -> List<u8> {
  Cut { range, lengths, items, kept } = @cuts[index]
  var bytes = concat([@bytes[..range.from], @bytes[kept.from..kept.to], @bytes[range.to..]])
  removed = range.size() - kept.size()

  var nearest: Int? = none
  for span in @spans {
    start = span.range.from
    if range.from < start + header_size or range.to > span.range.to { continue }
    nearest = start

    length = declared_length(bytes, start)
    is_lowered = match lengths {
      :every_one => length >= removed
      :true_ones => length == span.range.size()
      :unchanged => false
    }

    if is_lowered {
      [low, high] = u16(length - removed).le_bytes()
      bytes[start] = low
      bytes[start + 1] = high
    }
  }

  // A count may have wrapped when it was written.
  if nearest is some(start) { bytes[start + count_offset] -%= u8.wrap(items) }
  bytes
}

// Splits `count` things into runs of 1, then into runs of 2, of 4 and so on, up to one run of all.
fn runs(count: Size) -> List<Range> {
  var all = List<Range>(), width = 1
  while width < 2 * count {
    for from in 0..count by width { all.push(Range { from, to: min(from + width, count) }) }
    width *= 2
  }

  all
}

// Returns the records that are 1, 2, 4 and so on levels above this one.
fn ancestors(spans: [Span], span: Span) -> List<Range> {
  var found = List<Range>(), above = span.parent, levels = 1, wanted = 1
  while above is some(at) {
    if levels == wanted {
      found.push(spans[at].range)
      wanted *= 2
    }

    above = spans[at].parent
    levels += 1
  }

  found
}

// Lists the records, with each after its parent. One whose length can't be right is taken to fill
// the rest of its parent.
fn find_spans(bytes: [u8]) -> List<Span> {
  if bytes.size < header_size { return [] }
  var spans: List<Span> = [Span { range: Range { from: 0, to: bytes.size }, parent: none }], at = 0
  while at < spans.size {
    Range { from, to } = spans[at].range
    if Kind.from_code(bytes[from + kind_offset]) is some(kind) {
      body = Range { from: from + header_size + kind.field_bytes, to }
      items = if kind is :string { characters(bytes, body) } else { records(bytes, body) }
      if kind is not :string { spans.append(items.map(range => Span { range, parent: at })) }
      spans[at].items = items
    }

    at += 1
  }

  spans
}

fn records(bytes: [u8], body: Range) -> List<Range> {
  var found = List<Range>(), from = body.from
  while body.to - from >= header_size {
    length = declared_length(bytes, from)
    to = if header_size <= length <= body.to - from { from + length } else { body.to }
    found.push(Range { from, to })
    from = to
  }

  found
}

// A byte that isn't UTF-8 counts as a character.
fn characters(bytes: [u8], body: Range) -> List<Range> {
  var found = List<Range>(), from = body.from
  while from < body.to {
    size = if bytes[..body.to].decode_char(from) is some((_, encoded)) { encoded } else { 1 }
    found.push(Range { from, to: from + size })
    from += size
  }

  found
}
