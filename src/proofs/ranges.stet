// Why printed ranges expand to the frames that they were printed from.
part of ranges

proof fn printed_span_expands(span: Span, step: Int, frame: Int) {
  require step >= 1
  claim not printed_span(span).has(',') and not printed_span(span).has('x')
  claim span_names(printed_span(span), step, frame)
    == (span.first <= frame <= span.last and (frame - span.first) % step == 0)
}

// The spans are single frames, equally spaced.
spec fn is_run(spans: [Span]) -> Bool {
  every i in 0..spans.size {
    spans[i].first == spans[i].last
      and (i == 0 or spans[i].first - spans[i - 1].first == spans[1].first - spans[0].first)
  }
}

proof fn run_is_stepped(run: [Span], frame: Int) {
  require run.size >= 2, is_run(run), run[0].first < run[1].first

  spec first = run[0].first
  spec step = run[1].first - first
  claim covers(run, frame)
    == (first <= frame <= run[run.size - 1].last and (frame - first) % step == 0)

  prove every at in 0..run.size { run[at].first == first + at * step }
  if first <= frame <= run[run.size - 1].last and (frame - first) % step == 0 {
    prove run[(frame - first) / step].first == frame
  }
}
