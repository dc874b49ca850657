import ./lab { answer_waiting, next_points, small_campaign }

test "only a finished run has a number, and a retry names its original" {
  var campaign = small_campaign(batch_size: 4)
  _ = next_points(edit campaign)
  campaign.ledger.record(0, :finished(-1.5e-9))
  campaign.ledger.record(1, :failed("failed, at 12"))
  campaign.ledger.record(2, :lost)
  campaign.policy.batch_size = 2
  _ = next_points(edit campaign)
  names = List.filled_by(5, position => results.job_name(campaign, position))
  expect runs(campaign) == """
    job,x,y,status,ozone,batch,issued_at,retry_of,note
    {names[0]},0,0,finished,-1.5e-9,1,1970-01-01T00:00:00.000Z,,
    {names[1]},0,4,failed,,1,1970-01-01T00:00:00.000Z,,"failed, at 12"
    {names[2]},0,8,lost,,1,1970-01-01T00:00:00.000Z,,
    {names[3]},4,0,waiting,,1,1970-01-01T00:00:00.000Z,,
    {names[4]},0,8,waiting,,2,1970-01-01T00:00:00.000Z,{names[2]},

    """
  expect job_list(campaign, 2)
    == "job,x,y,result_file,retry_of\n{names[4]},0,8,results/{names[4]}.txt,{names[2]}\n"
}

test "unresolved regions are listed first" {
  var campaign = small_campaign()
  _ = next_points(edit campaign)
  answer_waiting(edit campaign, (x, y, _) => if x + y == 32.0 { :waiting } else { :finished(1.0) })
  expect regions(campaign, campaign.survey()) == """
    status,x_low,x_high,y_low,y_high
    awaiting,8,16,8,16
    settled,0,8,0,8
    settled,0,8,8,16
    settled,8,16,0,8

    """
}
