// Helpers for the tests that run the real main, and its real watchdog, on a simulated machine. It
// has either a busy writer, as in `with_lab`, or just the files of a move that's over.
import file_details
import io
import system
import tasks
import unix { FakeProcess }
import server/scenarios {
  CommandResult, HostProcess, main_host, power_loss, run_command, start_command, wait, write_file,
}
import ./fake_proc
import ./lab
import ./main

with scenarios, Process, ProcessControl = FakeProcess { live_pids: [50] }

pub const move_command = "move data new --link link --pid 50 --patience 2s --watch 200ms"

// No pause fits in this limit, so it copies and then backs off.
pub const copy_only_command = "move data new --link link --pid 50 --max-pause 1ms --patience 0s"

pub fn on_machine<R>(f: fn() -> R fails io.Error) -> R {
  main_host().run_function(() => f() catch e { panic("the test's own file call failed: {e}") })
}

// Runs a command that has to leave every file as it was.
pub fn run_unchanging(command: Str) -> CommandResult {
  before = on_machine(() => lab.change_times("."))
  result = run_command(command)
  expect on_machine(() => lab.change_times(".")) == before
  result
}

pub fn cut_power() {
  power_loss()
  main_host().start()
}

pub fn with_lab(scene: fn()) {
  scenarios.run(main.main, autostart: false, other_programs: _ => main.main(), () => {
    on_machine(() => {
      lab.make_data()
      file_details.make_symlink("data", "link")
      fake_proc.set_process(50, ["S"])
      io.sync_tree(".")
      io.sync_tree("/proc")
    })

    scene()
  })
}

pub fn is_frozen() -> Bool { ProcessControl.sent_signals.last()?.what == :stop }

pub fn freezes() -> Int {
  ProcessControl.sent_signals.count(sent => sent.what == :stop)
}

pub fn is_switched() -> Bool { on_machine(() => io.is_same_file("link", "new")) }

pub fn show_state(state: Str) {
  line = fake_proc.stat_line(50, state, 1)
  main_host().edit_disk(disk => { disk.files["/proc/50/task/50/stat"] = line.bytes })
}

// Saves a frame through the link, and returns whether that worked.
fn save_frame(number: Int) -> Bool {
  main_host().run_function(() => {
    io.save("link/b/{number}.tif", "frame {number}") catch _ { return false }
    true
  })
}

// Plays process 50 while `work` runs. It obeys signals, and saves a frame every 100 ms. `saved`
// gets the number of each frame that it was told is saved.
pub fn beside_writer<R: Owned>(edit saved: List<Int>, work: concurrent fn() -> R) -> R {
  tasks.cancel_when_with(edit saved, work, (edit frames) => {
    var next_frame = Clock.monotonic()
    while tasks.sleep(5ms) is :woke {
      show_state(if is_frozen() { "T" } else { "S" })
      if is_frozen() or Clock.monotonic() < next_frame { continue }
      if tasks.uncanceled(1m, () => save_frame(frames.size)) { frames.push(frames.size) }
      next_frame = Clock.monotonic() + 100ms
    }
  })
}

pub fn move_beside_writer(options: Str = "") -> CommandResult {
  var saved = List<Int>()
  result = beside_writer(edit saved, () => run_command("{move_command} {options}".trim()))
  expect_nothing_lost(saved)
  expect not is_frozen()
  result
}

// Runs a move, and does `act` just as the writer is first sent SIGSTOP.
pub fn move_with_surprise(options: Str, act: concurrent fn()) -> CommandResult {
  var saved = List<Int>()
  (result, _) = beside_writer(
    edit saved,
    () => tasks.all(
      () => run_command("{move_command} {options}".trim()),
      () => {
        while not is_frozen() { _ = tasks.sleep(1ms) }
        act()
      },
    ),
  )

  expect_nothing_lost(saved)
  expect not is_frozen()
  result
}

// Returns a move that has just switched the link. The writer's state is now up to the test.
pub fn start_and_switch(options: Str = "") -> HostProcess {
  mover = start_command("{move_command} {options}".trim())
  var saved = List<Int>()
  beside_writer(edit saved, () => {
    while not mover.stdout().contains("switched:") { wait(10ms) }
  })

  mover
}

// Has the writer's file open whenever it's frozen, and never otherwise.
pub fn open_file_just_in_time() {
  descriptor: Path = "/proc/50/task/50/fd/3"
  while tasks.sleep(1ms) is :woke {
    tasks.uncanceled(1m, () => on_machine(() => if not is_frozen() {
      io.remove(descriptor, durable: false)
    } else if not io.exists(descriptor) {
      fake_proc.open_file(50, 3, "/here/data/a/b", "1")
    }))
  }
}

// The link leads to a complete tree, and the original still has all that it began with.
pub fn expect_nothing_lost(saved: [Int]) {
  on_machine(() => {
    for number in saved {
      expect io.read_text("link/b/{number}.tif") == "frame {number}"
    }

    for top in [system.any_path("link"), system.any_path("data")] {
      expect io.read("{top}/c/a") == "first frame" and io.is_same_file("{top}/a/b", "{top}/b/c")
    }
  })
}

// Leaves out the frames and their folder, which are all that the writer changes.
fn without_frames(lines: [Text]) -> List<Text> {
  lines.filter(line => not line.starts_with("/b = ") and not line.contains(".tif"))
}

pub data Trees { original_changes: List<Text>, behind_link: List<Text> }

// Neither of these may differ after a move, however it ends.
pub fn trees() -> Trees {
  on_machine(() => Trees {
    original_changes: without_frames(lab.change_times("data")),
    behind_link: without_frames(lab.describe("link")),
  })
}

// What may become of a process once the link is switched. One that's `replaced` has been collected,
// and a later process has its pid.
pub type Fate = runs | loses_first_thread | stops | awaits_parent | collected | replaced

pub fn Fate.is_fatal(self) -> Bool { self is :awaits_parent | :collected | :replaced }

pub fn Fate.befall(self, pid: Int, parent: Int) {
  match self {
    :runs => fake_proc.set_process(pid, ["S"], parent)
    :loses_first_thread => fake_proc.set_process(pid, ["Z", "S"], parent)
    :stops => fake_proc.set_process(pid, ["T"], parent)
    :awaits_parent => fake_proc.set_process(pid, ["Z"], parent)
    :collected => io.remove_tree("/proc/{pid}")
    :replaced => {
      fake_proc.set_process(pid, ["S"])
      io.save(
        "/proc/{pid}/stat",
        fake_proc.stat_line(pid, "S", 1).replace("{fake_proc.start_time}", "999"),
      )
    }
  }
}

// Starts a machine that has just these files, and no writer.
pub fn with_files(files: [(Str, Str)], scene: fn()) {
  scenarios.run(main.main, autostart: false, () => {
    for (path, contents) in files { write_file(path, contents) }
    scene()
  })
}

pub fn switched_phase(frozen_at: Str) -> Text {
  `{"switched": {"inode": 1, "modified": "0", "newest_change": "0", "frozen_at": "AT"}}`.replace(
    "AT",
    frozen_at,
  )
}

// It's for a move of old/ to new/, whose writer is long gone.
pub fn write_journal(link: Str, phase: Str, pid: Int = 4321) {
  writer = `{"pid": PID, "start_time": 999999999999}`.replace("PID", "{pid}")
  journal = "\{\"tree\": \"old\", \"link\": \"{link}\", \"writer\": {writer}, \"phase\": {phase}}"
  write_file("new.relocation/journal.json", journal)
}

// Sets up a move that has no ledger. If its switch was in 2099, nothing has changed since, and if
// it was in 2020, everything has.
pub fn with_old_move(year: Int, files: [(Str, Str)], scene: fn()) {
  with_files(files, () => {
    write_journal("new", switched_phase("{year}-03-01T12:00:00.123456Z"))
    scene()
  })
}

pub fn with_spoiled_copy(scene: fn()) {
  with_old_move(
    2099,
    [
      ("old/a.tif", "frame a"),
      ("new/a.tif", "frame a"),
      ("old/b.tif", "frame b"),
      ("new/b.tif", "frame X"),
      ("old/cut.tif", "frame cut"),
      ("new/cut.tif", "frame"),
      ("old/log.csv", "1\n"),
      ("new/log.csv", "1\n2\n"),
      ("old/run/c.tif", "frame c"),
      ("old/run.txt", ""),
      ("new/later.tif", "frame d"),
    ],
    scene,
  )
}
