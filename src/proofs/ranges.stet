// Why printed ranges expand to the frames that they were printed from.
part of ranges

spec fn printed(spans: [Span]) -> [u8] {
  last = spans.last() else return []
  if spans.size == 1 { return printed_span(last) }
  printed(spans[..spans.size - 1]) + [','] + printed_span(last)
}

proof fn number_has_no_separator(n: Frame) {
  claim signed_decimal(n).size > 0 and parsed_int(signed_decimal(n)) == n
  claim not signed_decimal(n).has(',') and not signed_decimal(n)[1..].has('-')

  int_reads_back(n, 0)
  number_reads_back(n.abs(), 0)
}

proof fn printed_span_expands(span: Span, frame: Int) {
  claim not printed_span(span).has(',')
  claim range_names(printed_span(span), frame) == (span.first <= frame <= span.last)

  number_has_no_separator(span.first)
  number_has_no_separator(span.last)
  if span.first != span.last {
    text = printed_span(span)
    dash = signed_decimal(span.first).size
    prove text[1..] == signed_decimal(span.first)[1..] + ['-'] + signed_decimal(span.last)
    prove text[1..].find('-') == dash - 1
    prove text[..dash] == signed_decimal(span.first)
    prove text[dash + 1..] == signed_decimal(span.last)
  }
}

proof fn printed_expands(spans: [Span], frame: Int) {
  claim expands_to(printed(spans), frame) == covers(spans, frame)

  if spans.last() is some(last) {
    before = spans[..spans.size - 1]
    printed_expands(before, frame)
    printed_span_expands(last, frame)
    parts_join(printed(before), ',', printed_span(last))
    prove covers(spans, frame) == (covers(before, frame) or last.first <= frame <= last.last)
  }
}
