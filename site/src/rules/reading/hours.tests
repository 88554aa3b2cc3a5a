test "a range reads the same on either clock" {
  for from in 5..23 {
    for until in from + 1..24 {
      (meant, half) =
        (Span { from: from * hour, until: until * hour }, if until < 12 { "am" } else { "pm" })
      (start, end) = ((from - 1) % 12 + 1, (until - 1) % 12 + 1)
      expect read_hours("{start}{if from < 12 { "am" } else { "pm" }} to {end}{half}") == meant
      if (from < 12) == (until < 12) { expect read_hours("{start} - {end}{half}") == meant }
      if until > 12 {
        expect read_hours("{from}-{until}") == meant and read_hours("{from}:00-{until}:00") == meant
      }
    }
  }
}
