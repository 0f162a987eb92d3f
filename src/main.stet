// smoke SCENE OUT
//
// Simulates a scene, saves a picture in OUT for each step, and prints a report on each.
import cli
import io
import ./picture
import ./projection { Iterations, Quality, Report, Tolerance }
import ./scene { Scene }
import ./simulation { Simulation }

// Simulates smoke, and saves each frame as a PPM picture.
data Options {
  scene: cli.FileOrDash,        // the scene, in JSON, or - for standard input
  out: cli.File,                // the folder for the frames
  tolerance: Tolerance?,        // replace the scene's limit on divergence
  max_iterations: Iterations?,  // replace the scene's limit on a frame's solver iterations
}

Options is cli.Cli { scene as "SCENE", out as "OUT" }

const not_converged: u8 = 1
const bad_input: u8 = 2
const output_lost: u8 = 3

fn read_scene(options: Options) -> Scene {
  var found = scene.parse(io.reader_or_stdin(options.scene.path()).read_all())
  found.solver = Quality {
    tolerance: options.tolerance else found.solver.tolerance,
    max_iterations: options.max_iterations else found.solver.max_iterations,
  }

  found
}

// A take's numbers all have the same width, so that its names sort in order.
fn frame_name(frame: Int, frames: Int) -> Text {
  "frame_{frame.zero_pad(max(4, "{frames}".size))}.ppm"
}

// Whether a name is like a frame's, but isn't one that a take of this length writes.
fn is_leftover(name: Str, frames: Int) -> Bool {
  digits = name.strip_prefix("frame_")?.strip_suffix(".ppm") else return false
  if digits.is_empty() or not digits.bytes.all(c => c.is_digit()) { return false }
  frame = digits.parse_digits(10) else return true  // It's too large for any take.
  not (1 <= frame <= frames and name == frame_name(frame, frames))
}

fn warn_of_leftovers(folder: Path, frames: Int) {
  names = io.list_names(folder) catch _ { return }  // The take is whole, so this isn't a failure.
  leftovers = names.filter(name => is_leftover(name, frames))
  first = leftovers.min() else return
  io.print_error(
    "smoke: warning: frames left from another take: {leftovers.size}, starting with {first}"
  )
}

const report_heading = "frame\titerations\tstatus\tworst_divergence\n"

// The divergence has all its digits, since rounding could take it across the tolerance.
fn report_line(frame: Int, report: Report) -> Text {
  status = if report.is_converged { "converged" } else { "FAILED" }
  "{frame}\t{report.iterations}\t{status}\t{report.worst_divergence}\n"
}

// Returns how many frames failed to converge. A frame is reported once its picture is saved.
fn render(shot: Scene, folder: Path) -> Int {
  // Nothing but the scene decides a take.
  claim never uses Random
  claim never uses Clock
  claim never uses Env

  // It removes and renames nothing, so what another take left is kept.
  claim never uses files except [io.make_folders, io.save, io.list_names]

  io.make_folders(folder)
  io.write_stdout(report_heading)
  var smoke = Simulation.new(shot), failures = 0
  for frame in 1..=shot.frames {
    report = smoke.step()
    if not report.is_converged { failures += 1 }
    file = picture.ppm(smoke.space, smoke.density, smoke.heat, shot.look, shot.scale)
    io.save("{folder}/{frame_name(frame, shot.frames)}", file, durable: false)
    io.write_stdout(report_line(frame, report)) catch e {
      if frame == shot.frames { warn_of_leftovers(folder, shot.frames) }
      fail e
    }
  }

  warn_of_leftovers(folder, shot.frames)
  failures
}

fn main() -> u8 {
  options = cli.read<Options>("smoke") catch e { return cli.report(e) }
  shot = read_scene(options) catch e { return io.report(bad_input, "smoke: {e}") }
  if shot.look.is_smoke_too_pale() {
    io.print_error(
      "smoke: warning: smoke only darkens, so it won't show where it's paler than the background"
    )
  }

  failures = render(shot, options.out.path()) catch e {
    return io.report(output_lost, "smoke: {e}")
  }

  if failures == 0 { return 0 }
  io.report(not_converged, "smoke: {failures} of {shot.frames} frames failed to converge")
}
