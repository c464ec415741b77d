test "each version gets its own backoff" {
  expect parse_all(["4.1=1s..30s", "a=b..c=.5s..1m30s", "4.10=2s..2s"]) == Map.of_pairs([
    ("4.1", Backoff { first: 1s, cap: 30s }),
    ("a=b..c", Backoff { first: 500ms, cap: 90s }),
    ("4.10", Backoff { first: 2s, cap: 2s }),
  ])
}

test "a backoff that can't be used is refused, with its reason" {
  cases: List<(Flaw, List<Text>)> = [
    (:malformed, ["", "4.1", "1s..2s", "=1s..2s", "4.1=1s", "4.1=1s..", "4.1=..2s", "4.1=1..2"]),
    (:malformed, ["4.1=1s..2s..3s", "4.1=100ms...30s", "4.1=1s..40000y"]),
    (:no_time, ["4.1=0s..1s", "4.1=1s..0s", "4.1=0s..0s", "4.1=-1s..1s", "4.1=1ns..1s"]),
    (:above_cap, ["4.1=30s..1s", "4.1=1.000001s..1s"]),
    (:repeated, ["3.9=1s..2s", "3.9=2s..4s"]),
  ]
  for (flaw, texts) in cases {
    for given in texts {
      _ = parse_all(["3.9=1s..2s", given]) catch bad {
        expect bad == BadBackoff { given, flaw }
        continue
      }

      panic("{given} was accepted")
    }
  }
}

test "the ceiling doubles up to the cap, however late the attempt" (first: Span, more: Span) {
  backoff = Backoff { first, cap: first + more }
  var expected = first
  for number in 1..=1000 {
    expect backoff.ceiling(number) == expected
    expected = min(expected + expected, backoff.cap)
  }
}

expect [60, 61].map(number => Backoff { first: 1us, cap: 1us * (1 << 60) }.ceiling(number).micros())
  == [1 << 59, 1 << 60]
