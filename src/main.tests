// These tests run the real main, with the real Python module.
import system { FakeDisk, FakeEnv, FakeLog, FakeStdout }

with Env = FakeEnv.new(),
  Fs, Disk = FakeDisk.new(),
  Log = FakeLog.new(),
  Stdout, Console = FakeStdout.new()

test "the old selection is printed" {
  Env.arguments = ["--policies", "300"]
  expect main() == 0
  expect Stdout.out.starts_with("Old selection, by age band: 23 stand-ins for 300 policies\n")
}

test "a portfolio needs a policy" {
  Env.arguments = ["--policies", "0"]
  expect main() == 2 and Stdout.out == ""
}
