import system { FakeLog, FakeStdout }

test "an owner's stray arrears don't call for a repayment plan" {
  var stdout = FakeStdout.new()
  code = with Console = edit stdout, Log = FakeLog.new() { main() }
  expect code == 0
  expect stdout.out.utf8_lossy() == """
    tenure          answered
    in_arrears      SHOULDN'T BE ANSWERED
    amount_owed     SHOULDN'T BE ANSWERED
    size            answered
    age[1]          answered
    occupation[1]   answered
    age[2]          answered
    occupation[2]   SHOULDN'T BE ANSWERED
    age[3]          MISSING
    occupation[3]   can't tell
    repayment_plan  skipped
    signature       MISSING
    comments        skipped
    The answer to amount_owed isn't allowed.
    After age[3], the route depends on age[3].

    """
}
