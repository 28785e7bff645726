// Runs the whole command, on a fake disk and with the real Python.
import system { FakeDisk, FakeEnv, FakeLog, FakeStdout }
import /src/main

// Many tests alter this module. It has six bugs.
pub const fee = "def fee(x):\n    return x + 5 if x > 10 else 0\n"

pub data Finished { exit_code: u8, output: Text, log: List<Text> }

// Each file is a path and its text.
pub fn disk_with(files: [(Text, Text)]) -> FakeDisk {
  var disk = FakeDisk.new()
  for (path, text) in files { disk.files[path] = text.bytes }
  disk
}

pub fn run_command(take disk: FakeDisk, arguments: [Text]) -> Finished {
  with Env = FakeEnv.new(), Fs, Disk = take disk, Log = FakeLog.new(), Stdout = FakeStdout.new() {
    Env.arguments = arguments.map(argument => "{argument}")
    exit_code = main.main()
    Finished { exit_code, output: Stdout.out.utf8_lossy(), log: Log.lines }
  }
}

// Gives the command these files, of which the first is the module.
pub fn run_on(files: [(Text, Text)], options: [Text] = []) -> Finished {
  run_command(disk_with(files), files.map(((path, _)) => path) + options)
}

pub fn report_on(files: [(Text, Text)], options: [Text] = []) -> Text {
  finished = run_on(files, options)
  expect finished.exit_code == 0
  finished.output.trim_suffix("\n")
}

// Expects the command to have refused its input, and returns what it logged.
pub fn Finished.refusal(self) -> Text {
  expect @exit_code == 1 and @output == ""
  @log.join("\n")
}
