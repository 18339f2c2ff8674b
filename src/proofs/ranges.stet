// Why printed ranges expand to the frames that they were printed from.
part of ranges

spec fn printed(spans: [Span]) -> [u8] {
  last = spans.last() else return []
  if spans.size == 1 { return printed_span(last) }
  printed(spans[..spans.size - 1]) + [','] + printed_span(last)
}

proof fn printed_span_expands(span: Span, frame: Int) {
  claim not printed_span(span).has(',')
  claim range_names(printed_span(span), frame) == (span.first <= frame <= span.last)
}

proof fn printed_expands(spans: [Span], frame: Int) {
  claim expands_to(printed(spans), frame) == covers(spans, frame)

  if spans.last() is some(last) {
    before = spans[..spans.size - 1]
    printed_expands(before, frame)
    printed_span_expands(last, frame)
  }
}
