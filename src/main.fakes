// Helpers for tests that run the whole program, in either of two ways. Time is simulated in both.
//
// A test that says `with mixer` calls main itself, on the fakes below. One that says
// `with scenarios` starts programs on a simulated machine, which can run several, or lose power.
import sockets { FakeSignals }
import system { FakeDisk, FakeEnv, FakeLog, FakeStdin, FakeStdout }
import unix { FakeTerminal }
import server/scenarios { read_file }
import ./slide { Slide }
import ./slide_file

with Env = FakeEnv { vars: Map(), arguments: ["chip.json"] },
  Fs, Disk, FileInfo, FileControl = FakeDisk.new(),
  Log = FakeLog.new(),
  Signals = FakeSignals.new(),
  Stdin = FakeStdin { input: [], stays_open: true },
  Stdout, Console = FakeStdout.new(),
  Terminal = FakeTerminal.new()

pub fn set_arguments(arguments: [Text]) { Env.arguments = copy arguments }

// These times count from now, so call them before main.
pub fn type_after(delay: Duration, keys: Str) { Stdin.after(delay, keys) }

pub fn terminate_after(delay: Duration) { Signals.after(delay, :term) }

pub fn has_exited_by_sigterm() -> Bool { Signals.exit_signal == :term }

pub fn detach_terminal() { Terminal.attached = false }

pub fn is_terminal_put_back() -> Bool { Terminal.mode is :normal }

pub fn printed() -> Text { Stdout.out.utf8_lossy() }

pub fn logged() -> List<Text> { Log.lines }

pub fn text_on_disk(name: Str) -> Text? { Fs.files.get(name).map(bytes => bytes.utf8_lossy()) }

pub fn put_text_on_disk(name: Str, text: Str) { Fs.files[name] = copy text.bytes }

pub fn slide_on_disk() -> Slide { slide_file.decode(Fs.files["chip.json"]) }

pub fn put_slide_on_disk(design: Slide) { put_text_on_disk("chip.json", slide_file.encode(design)) }

pub fn fill_disk() { Fs.free_bytes = 0 }

// Lets this many changes to the disk succeed, and fails the next.
pub fn fail_one_change_after(count: Int) { Fs.failing_changes = [count] }

// This is for a scenario, whose files aren't on that disk.
pub fn saved_slide(name: Str = "chip.json") -> Slide {
  slide_file.decode(read_file(name) else panic("the file is gone"))
}
