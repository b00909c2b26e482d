// Runs the real main for the tests in end_to_end/. It calls the real Python module, unless a test
// names a fake or sets an answer.
import system { FakeDisk, FakeEnv, FakeLog, FakeStdout }
import ./end_to_end/samples { header }

pub data Run { exit_code: u8, stdout: Text, stderr: List<Text> }

pub fn Run.is_refused(self) -> Bool { @exit_code == 2 and @stdout == "" }

pub fn run_command(arguments: [Str], files: [(Str, Str)] = []) -> Run {
  with Env = FakeEnv.new(),
      Fs, Disk = FakeDisk.new(),
      Log = FakeLog.new(),
      Stdout, Console = FakeStdout.new() {
    for argument in arguments { Env.arguments.push(argument) }
    for (name, text) in files { Fs.files[name] = copy text.bytes }
    exit_code = main()
    Run { exit_code, stdout: Stdout.out.utf8() else panic("output is text"), stderr: Log.lines }
  }
}

// The portfolio is in a file called "in".
pub fn run_on_file(text: Str, options: [Str] = []) -> Run {
  run_command(["in"] + options, [("in", text)])
}

pub fn run_on_rows(rows: [Str], options: [Str] = []) -> Run {
  run_on_file("{header}{rows.join("\n")}\n", options)
}
