// Sets of volume numbers, such as "1-12, 15". They're kept as ranges, so a long one costs nothing.
import unicode

pub type Volume = Int where it >= 0

// The volumes from `first` to `last`, including both.
pub data Span { first: Volume, last: Volume } where first <= last

pub fn Span.has(self, volume: Int) -> Bool { @first <= volume <= @last }

pub type Volumes { pub readonly spans: List<Span> }
  // The spans are in order, and no two of them overlap or touch.
  claim every i in 0..@spans.size {
    every j in i + 1..@spans.size { @spans[i].last + 1 < @spans[j].first }
  }

pub fn Volumes.has(self, volume: Int) -> Bool { @spans.any(span => span.has(volume)) }

pub fn Volumes.is_empty(self) -> Bool { @spans.is_empty() }

pub fn Volumes.last(self) -> Volume? { @spans.last()?.last }

// There may be one more than an Int can hold.
pub fn Volumes.count(self) -> i128 { @spans.sum(span => i128(span.last - span.first) + 1) }

// Returns the lowest of these volumes that's above `volume`.
pub fn Volumes.first_after(self, volume: Volume) -> Volume? {
  claim if result is some(next) { @has(next) and next > volume }

  span = try @spans.get(@spans.partition_point(span => span.last <= volume))
  max(span.first, volume + 1)
}

// Touches only the spans that `cut` meets, since a row may have thousands of gaps.
fn Volumes.remove(edit self, cut: Span) {
  claim every volume: Int {
    @has(volume) == ((old self).has(volume) and not cut.has(volume))
  }

  start = @spans.partition_point(span => span.last < cut.first)
  end = @spans.partition_point(span => span.first <= cut.last)
  if start >= end { return }

  first = @spans[start].first
  last = @spans[end - 1].last
  @spans.remove_range(start, end)

  spec rest = @spans
  if last > cut.last { @spans.insert(start, Span { first: cut.last + 1, last }) }
  prove every volume: Int {
    @spans.any(span => span.has(volume))
      == (rest.any(span => span.has(volume)) or cut.last < volume <= last)
  }

  if first < cut.first { @spans.insert(start, Span { first, last: cut.first - 1 }) }
}

// Returns these volumes apart from those in `cuts`, which may overlap and be in any order.
pub fn Volumes.without(self, cuts: [Span]) -> Volumes {
  claim every volume: Int {
    result.has(volume) == (@has(volume) and not cuts.any(cut => cut.has(volume)))
  }

  var rest = copy self
  for cut in cuts { rest.remove(cut) }
  rest
}

// Returns those of these volumes that are also in `other`.
pub fn Volumes.among(self, other: Volumes) -> Volumes {
  claim every volume: Int { result.has(volume) == (@has(volume) and other.has(volume)) }

  @without(@without(other.spans).spans)
}

// Returns the volumes that are in any of `spans`.
pub fn Volumes.of(spans: [Span]) -> Volumes {
  claim every volume: Int { result.has(volume) == spans.any(span => span.has(volume)) }

  everything = Volumes { spans: [Span { first: 0, last: Int.max_value() }] }
  everything.without(everything.without(spans).spans)
}

pub fn Volumes.of_list(numbers: [Volume]) -> Volumes {
  claim every volume: Int {
    result.has(volume) == any number in numbers { number == volume }
  }

  Volumes.of(numbers.map(volume => Span { first: volume, last: volume }))
}

pub spec fn is_rising(numbers: [Int]) -> Bool {
  every later in 0..numbers.size {
    every earlier in 0..later { numbers[earlier] < numbers[later] }
  }
}

// Each volume of the first `count` spans, in order.
pub spec fn Volumes.in_first_spans(self, count: Int) -> [Int] {
  claim is_rising(result)
  claim every volume in result {
    any at in 0..min(count, @spans.size) { @spans[at].first <= volume <= @spans[at].last }
  }

  claim every at in 0..min(count, @spans.size) {
    every volume in @spans[at].first..@spans[at].last + 1 { result.has(volume) }
  }

  decreases count

  if count <= 0 { return [] }
  span = @spans.get(count - 1) else return @in_first_spans(count - 1)
  @in_first_spans(count - 1) + range_list(span.first, span.last + 1)
}

pub proof fn Volumes.first_spans_come_first(self, fewer: Int, more: Int) {
  require fewer <= more
  claim @in_first_spans(fewer).is_prefix_of(@in_first_spans(more))
  decreases more - fewer

  if fewer < more { @first_spans_come_first(fewer, more - 1) }
}

// Each volume, in order. There may be far too many to list.
pub spec fn Volumes.in_order(self) -> [Int] {
  claim is_rising(result)
  claim every volume in result { 0 <= volume <= Int.max_value() }
  claim every volume: Int { result.has(volume) == @has(volume) }

  @in_first_spans(@spans.size)
}

// Returns each volume, in order.
pub fn Volumes.list(self) -> List<Volume> {
  claim is_rising(result)
  claim every volume: Volume { result.has(volume) == @has(volume) }

  var numbers = List<Volume>()
  for span in @spans {
    for volume in span.first..=span.last { numbers.push(volume) }
  }

  numbers
}

pub fn Volumes.text(self, separator: Str = ", ") -> Text {
  @spans
    .map(span => if span.first == span.last { "{span.first}" } else { "{span.first}-{span.last}" })
    .join(separator)
}

// Returns a phrase such as "volume 7" or "volumes 1-3, 7".
pub fn Volumes.phrase(self) -> Text {
  if @spans is [only] and only.first == only.last {
    "volume {@text()}"
  } else {
    "volumes {@text()}"
  }
}

pub data NotARange { text: Text }

pub fn NotARange.message(self) -> Text {
  "\"{@text}\" isn't a volume such as 7, or a rising range such as 1-12"
}

fn parse_volume(text: Str) -> Volume? { Volume.of(try unicode.trim(text).parse_digits(10)) }

// Reads "7" or "1-12". Catalogs often print a range with an en dash, so that's accepted too.
pub fn parse_span(text: Str) -> Span {
  plain = text.replace("–", "-")
  (start, end) = plain.cut('-')
  if parse_volume(start) is some(first) and parse_volume(end else start) is some(last) {
    if first <= last { return Span { first, last } }
  }

  fail NotARange { text: unicode.trim(text) }
}

const separators = ascii_set(",;")

// Splits a list at its commas and semicolons. Blank text is an empty list.
pub fn list_items(text: Str) -> List<Str> {
  if unicode.trim(text).is_empty() { [] } else { text.split_in(separators).list() }
}

// Reads a list such as "1-12, 15; 20-22".
pub fn parse(text: Str) -> Volumes {
  // No item of the list is dropped.
  claim if succeeds {
    every volume: Int {
      result.has(volume) == any item in list_items(text) { parse_span(item).has(volume) }
    }
  }

  Volumes.of(list_items(text).map(item => parse_span(item)))
}

// A comma between two numbers, which might instead mark the thousands of one.
pub data DoubtfulComma { before: Int, after: Int }

pub fn DoubtfulComma.message(self) -> Text {
  volume = @before * 1000 + @after
  "\"{volume.with_commas()}\" could be one volume or two, so write {volume} or {@before};{@after}"
}

// `parse` reads "1,005" as volumes 1 and 5, which isn't safe if the journal is long enough to have
// a volume 1005.
pub fn check_commas(text: Str, journal: Volumes) {
  last = journal.last() else return
  pieces = text.bytes.split(',').list()
  for at in 1..pieces.size {
    left = pieces[at - 1]
    right = pieces[at]
    leading = left[(left.find_last_where(c => not c.is_digit()) else -1) + 1..]
    trailing = right[..right.find_where(c => not c.is_digit()) else right.size]
    if 1 <= leading.size <= 3 and leading[0] != '0' and trailing.size == 3 {
      before = leading.parse_digits(10) else panic("these are digits")
      after = trailing.parse_digits(10) else panic("these are digits")
      if before * 1000 + after <= last { fail DoubtfulComma { before, after } }
    }
  }
}
