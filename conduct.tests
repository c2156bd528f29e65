test "an offence is the last straw exactly when it makes the count within the span" (
  gaps: List<u8>,
  extra_count: u8,
  extra_span: u8,
) {
  limit = OffenceLimit { count: 1 + extra_count % 5, span: (1 + Int(extra_span)) * 1ms }
  var conduct = Conduct(Limits { offences: limit }), dates = List<Duration>(), now = 0s
  for gap in gaps {
    now += Int(gap) * 1ms
    dates.push(now)
    is_last_straw = dates.count(date => now - date < limit.span) >= limit.count
    expect conduct.note_offence(now) == is_last_straw
    if is_last_straw { return }
  }
}
