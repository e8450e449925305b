import system { FakeLog, FakeStdout }

test "the reading of 01:00 outlives its page" {
  var stdout = FakeStdout.new()
  code = with Console = edit stdout, Log = FakeLog.new() { main() }
  expect code == 0
  expect stdout.out.utf8_lossy().trim_end() == """
    saved 00:00 500 kWh: copied 1 page
    saved 01:00 503 kWh: copied 1 page
    saved 02:00 506 kWh: nothing was exposed
    saved 03:00 509 kWh: copied 1 page
    couldn't save 04:00: the chip lost power
    saved 05:00 515 kWh: copied 1 page
    saved 06:00 518 kWh: nothing was exposed
    saved 07:00 521 kWh: nothing was exposed
    saved 08:00 524 kWh: copied 1 page
    saved 09:00 527 kWh: copied 1 page
    saved 10:00 530 kWh: nothing was exposed
    saved 11:00 533 kWh: padded 3 pages

    The log holds:
    00:00 500 kWh
    01:00 503 kWh
    02:00 506 kWh
    03:00 509 kWh
    05:00 515 kWh
    06:00 518 kWh
    07:00 521 kWh
    08:00 524 kWh
    09:00 527 kWh
    10:00 530 kWh
    11:00 533 kWh

    Its pages:
    records     11 committed, 0 pending
    padding     3
    copies      0 waiting, 1 stranded, 3 written
    spoiled     1
    trimmed     0
    reserved    8
    free        9 in the log, 2 in the backup area
    """
}
