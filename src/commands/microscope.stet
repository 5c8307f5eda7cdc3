// The `microscope` command, which reports how the pretend microscope has fared.
import ../microscope
import ./options { Microscope }
import ./reporting { failed }

pub fn run(link: Path, options: Microscope) -> u8 {
  Microscope { interval, frame_kib, frames, habit } = options
  report = microscope.run(link, microscope.Settings {
    interval,
    frame_size: frame_kib * 1024,
    frames,
    habit,
  })

  Console.print(
    "took {report.frames.with_noun("frame", "frames")}, and the longest stall was {report.longest_stall.round_up(1ms)}"
  )
  for path in report.missing { Log.line("missing or damaged: {path}") }
  if not report.missing.is_empty() { return failed }
  Console.print("every frame is there")
  0
}
