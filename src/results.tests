import ./lab { next_points, small_campaign }

expect parse("41.7\n") == :reported(:finished(41.7))
expect parse("  4.17E+01\r\n\n") == :reported(:finished(41.7))
expect parse("0.417D+02\n") == :reported(:finished(41.7))
expect parse("0\n") == :reported(:finished(0.0))
expect parse("-3\n") == :reported(:finished(-3.0))
expect parse("FAILED: step 12\r\n0\n") == :reported(:failed("FAILED: step 12"))
expect parse("failed\n") == :reported(:failed("failed"))
expect parse("-NaN\n") == :reported(:failed("the result was -NaN"))
expect parse("Infinity\n") == :reported(:failed("the result was Infinity"))
expect parse("lost\n") == :reported(:lost)
expect parse("") == :nothing
expect parse("\n") == :nothing

test "anything else is unreadable" {
  expect parse(each("41.7", "41,7\n", "41.7 ppb\n", "1\n2\n", "0\nfailed\n", "****\n", "1e999\n"))
    is :unreadable(_)
}

test "a number reads back, and no part of it reads as a number" (ozone: Ozone) {
  whole = "{ozone}\n"
  expect parse(whole) == :reported(:finished(ozone))
  for size in 0..whole.size { expect parse(whole[..size]) is :nothing | :unreadable(_) }
}

test "a failure is a failure, whatever follows the word" (reason: List<u8>, ozone: Ozone) {
  word = each("failed", "FAILED", " Failed")
  expect parse(concat([word, reason, each("\n", " {ozone}\n", "\n{ozone}\n")]))
    is :reported(:failed(_))
}

test "no file makes the parser panic" (start: Bool, contents: List<u8>) {
  _ = parse(concat([if start { "failed" } else { "" }, contents, "\n"]))
}

test "a file belongs to a job only if its number and conditions match" {
  var campaign = small_campaign(), other = small_campaign(coarse_points: 3)
  _ = next_points(edit campaign)
  _ = next_points(edit other)
  expect file_name(campaign, 1).starts_with("0002-")
  expect find_job_of_file(campaign, file_name(campaign, 1)) == 1
  expect find_job_of_file(campaign, file_name(other, 1)) is none
  expect find_job_of_file(other, file_name(campaign, 20)) is none
  expect find_job_of_file(campaign, each("", "0000-", "-1", "0002.txt", job_name(campaign, 1)))
    is none
}

fn outcomes(campaign: Campaign) -> List<Outcome> { campaign.ledger.jobs.map(job => job.outcome) }

test "a silent job is lost at its deadline, and its result may still come" {
  var campaign = small_campaign(batch_size: 3)
  _ = next_points(edit campaign)
  var readings = Map<Size, Reading>()
  readings[0] = :reported(:finished(7.0))
  readings[1] = :unreadable("")
  expect take_in(edit campaign, readings, Moment.epoch() + 48h - 1s) == 1
  expect take_in(edit campaign, readings, Moment.epoch() + 48h) == 1
  expect outcomes(campaign) == [:finished(7.0), :waiting, :lost]

  readings.clear()
  readings[2] = :reported(:finished(9.0))
  expect take_in(edit campaign, readings, Moment.epoch() + 99h) == 2
  expect outcomes(campaign) == [:finished(7.0), :lost, :finished(9.0)]
}

test "a clock that's set back loses no job" {
  var campaign = small_campaign(batch_size: 1)
  _ = next_points(edit campaign)
  expect take_in(edit campaign, Map(), Moment.epoch() - 1000h) == 0
}
