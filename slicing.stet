// An object with more fields than a turn can scan is a long array. It waits in the exchange, and is
// handed out a slice at a time, to whichever worker has time for one.
import ./heap { Span }
import ./ledger { in_span, in_spans }
import ./references { Reference }

// Removes up to `turn_size` fields from the front of the last array.
pub fn cut_slice(edit arrays: List<Span>, turn_size: Size) -> Span? {
  claim (result is none) == ((old arrays).size == 0)
  claim is_cut_from(old arrays, result, arrays)
  claim keeps_references(old arrays, result, arrays)

  array = try arrays.pop()
  if array.size() <= turn_size { return array }
  cut = array.start + turn_size
  arrays.push(Span { start: cut, end: array.end })
  Span { start: array.start, end: cut }
}

// Whether each field is in just as many places as before, so that none is skipped or handed out
// twice.
pub spec fn is_cut_from(before: [Span], slice: Span?, after: [Span]) -> Bool {
  every field: Int {
    before.count(array => has_field(array, field))
      == after.count(array => has_field(array, field))
        + Int(slice is some(cut) and has_field(cut, field))
  }
}

spec fn has_field(span: Span, field: Int) -> Bool { span.start <= field < span.end }

// The same, in the ledger's terms.
pub spec fn keeps_references(before: [Span], slice: Span?, after: [Span]) -> Bool {
  every words: List<u32> {
    every target: Reference {
      in_spans(target, before, words)
        == in_spans(target, after, words)
          + if slice is some(cut) { in_span(target, cut, words) } else { 0 }
    }
  }
}
