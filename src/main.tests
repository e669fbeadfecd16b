// How the server starts. The tests of its routes are in scenes/, with a file for each subject.
import keys { FakeKeys }
import server/scenarios

with scenarios

fn expect_token_refused() {
  scenarios.run(main, autostart: false, () => {
    ended = scenarios.run_command("")
    expect ended.exit_code == 2 and ended.stderr.contains("ADMIN_TOKEN")
  })
}

test "the server won't start without the office's token"
    with Keys, KeyChecks = FakeKeys.with_keys([]) {
  expect_token_refused()
}

test "the server won't start if the office's token has only 15 bytes"
    with Keys, KeyChecks = FakeKeys.with_keys([("ADMIN_TOKEN", "123456789012345".bytes)]) {
  expect_token_refused()
}
