import system { FakeLog, FakeStdout }

test "the demo finds the batteries that the offer lets through" {
  var stdout = FakeStdout.new()
  code = with Console = edit stdout, Log = FakeLog.new() { main() }
  expect code == 0
  expect stdout.out.utf8_lossy() == """
    6000 inputs change.
    - grams in [1 to 2000] and zone in [europe] and contents in [batteries] (2000 inputs)
        was:     refused, by rule 1 (no batteries abroad)
        now:     900 cents, by rule 1 (light to Europe)
        example: grams = 1, zone = europe, contents = batteries
    - grams in [1 to 2000] and zone in [europe] and contents not in [batteries] (4000 inputs)
        was:     1800 cents, by rule 4 (abroad)
        now:     900 cents, by rule 1 (light to Europe)
        example: grams = 1, zone = europe, contents = books

    With the offer first:
    The edit goes beyond the intended region.
    2000 inputs change.
    - grams in [1 to 2000] and zone in [europe] and contents in [batteries] (2000 inputs)
        was:     refused, by rule 1 (no batteries abroad)
        now:     900 cents, by rule 1 (light to Europe)
        example: grams = 1, zone = europe, contents = batteries

    With the offer second:
    Nothing changes outside the intended region.

    """
}
