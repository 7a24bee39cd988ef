import ../samples { lost }

test "a name can't add lines or terminal codes to the summary" {
  expect list_missing([lost("A\n\u{1b}[2J")]) == "A\u{fffd}\u{fffd}[2J  not in tonight's file\n"
}

test "the longest reason is lined up with the others" {
  dead = Row { element: "B", finding: :missing_from_both(:unusable, :unusable) }
  expect list_missing([lost("A10"), dead, lost("C")]).lines() == [
    "A10  not in tonight's file",
    "B    no usable reading in the baseline and no usable reading in tonight's file",
    "C    not in tonight's file",
  ]
}

test "a very long name doesn't pad the other changes" {
  long = "L".repeat(61)
  names: [Text] = [long, "A", "BCD"]
  notes = Map.of(names, name => (name, Note { change: :new, reason: "phase" }))
  expect list_changes(Changes { source: :no_report, notes, has_same_readings: false })
    == "Changes (no earlier report):\n{long}  new  phase\nA    new  phase\nBCD  new  phase\n"
}
