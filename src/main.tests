// The command itself, which these tests run on a simulated machine: its frames, its report, what it
// refuses, and the other files in its folder. src/takes has the tests of how the smoke behaves.
import json
import system { FakeDisk, FakeStdout }
import server/scenarios { CommandResult, read_file_bytes, run_command, write_file }

// Two frames of two pixels, whose bytes are "ABC" and "abc".
const empty = `
  {"width": 1, "height": 2, "frames": 2, "sources": [],
   "look": {"top": "#414243", "bottom": "#616263"}}
  `

const plume = `
  {"width": 12, "height": 12, "frames": 3,
   "sources": [{"x": 6, "y": 8, "radius": 3, "first_frame": 2}]}
  `

// Adds fields to the front of a scene.
fn with_fields(fields: Str, scene_json: Str) -> Text { "\{{fields}, {scene_json.trim()[1..]}" }

fn empty_for(frames: Int) -> Text { json.encode(Scene { ..scene.parse(empty), frames }) }

fn with_tool(commands: fn()) {
  scenarios.run(main, autostart: false, files: [("empty", empty), ("plume", plume)], commands)
}

fn column(report: Str, at: Int) -> List<Text> {
  report.lines()[1..].map(line => Text(line.split('\t').get(at) else panic("a column is missing")))
}

// The frames

test "each step saves a frame and reports on it" with scenarios {
  with_tool(() => {
    report = "frame\titerations\tstatus\tworst_divergence\n1\t0\tconverged\t0\n2\t0\tconverged\t0\n"
    expect run_command("empty shots/one") == CommandResult { stdout: report }
    expect run_command("- piped", input: empty) == CommandResult { stdout: report }
    for name in ["shots/one/frame_0001.ppm", "shots/one/frame_0002.ppm", "piped/frame_0002.ppm"] {
      expect read_file_bytes(name) == copy "P6\n1 2\n255\nABCabc".bytes
    }

    expect read_file_bytes("shots/one/frame_0003.ppm") is none
  })
}

test "a saved frame shows smoke, heat and solids, each in the scene's color" with scenarios {
  input = `
    {"width": 4, "height": 1, "frames": 1, "open_sides": [],
     "sources": [{"x": 0.5, "y": 0.5, "radius": 0.1, "density": 50, "heat": 0},
                 {"x": 2.5, "y": 0.5, "radius": 0.1, "density": 0, "heat": 50}],
     "obstacles": [{"mask": [".#.#"]}],
     "look": {"smoke": "#414243", "glow": "#78797a", "obstacle": "#313233"}}
    `

  with_tool(() => {
    scale = each(1, 3)
    expect run_command("- out", input: with_fields("\"scale\": {scale}", input)).exit_code == 0
    row = ["ABC", "123", "xyz", "123"].map(pixel => pixel.repeat(scale)).join("")
    expect read_file_bytes("out/frame_0001.ppm")
      == concat(["P6\n{4 * scale} {scale}\n255\n", row.repeat(scale)])
  })
}

test "smoke that's paler than the background gets a warning" with scenarios {
  with_tool(() => {
    color = each("#420000", "#004300", "#000044", "#ffffff")
    result = run_command("- out", input: empty.replace(`"top"`, `"smoke": "` + color + `", "top"`))
    expect result.exit_code == 0 and result.stderr.starts_with("smoke: warning: smoke only darkens")
    expect result.stdout == run_command("empty elsewhere").stdout
  })
}

test "a frame that can't be saved ends the take, and isn't reported" with scenarios {
  with_tool(() => {
    write_file("out/frame_0002.ppm/in_the_way", "")
    result = run_command("plume out")
    expect result.exit_code == 3 and result.stderr.contains("frame_0002.ppm")
    expect result.stdout == report_heading + "1\t0\tconverged\t0\n"
    expect read_file_bytes("out/frame_0001.ppm") is not none
    expect read_file_bytes("out/frame_0003.ppm") is none
  })
}

expect frame_name(7, 9999) == "frame_0007.ppm"
expect frame_name(7, 10_000) == "frame_00007.ppm"

// The report and the solver's settings

test "each frame and each line of the report comes from its own step" with scenarios {
  with_tool(() => {
    shot = scene.parse(plume)
    lines = run_command("plume out").stdout.lines()[1..].map(line => Text(line))
    expect lines.size == 3
    var smoke = Simulation.new(shot)
    for at, line in lines {
      Report { iterations, worst_divergence, .. } = smoke.step()
      expect line == "{at + 1}\t{iterations}\tconverged\t{worst_divergence}"
      expect read_file_bytes("out/frame_000{at + 1}.ppm")
        == picture.ppm(smoke.space, smoke.density, smoke.heat, shot.look, shot.scale)
    }
  })
}

// A jet of 0.5 out of the only cell, which leaves a divergence of exactly 0.5 until it's projected.
const leak = `
  {"width": 1, "height": 1, "frames": 1, "open_sides": ["right"],
   "sources": [{"x": 0.5, "y": 0.5, "radius": 9, "velocity": [0.5, 0]}]}
  `

test "the scene's solver settings count, unless an option replaces one" with scenarios {
  (left_alone, failed) = ("1\t0\tconverged\t0.5\n", "1\t0\tFAILED\t0.5\n")
  solved = "1\t1\tconverged\t0\n"
  (solver, options, line) = each(
    ("", "", solved),
    (`"tolerance": 0.6`, "", left_alone),
    (`"tolerance": 0.6`, "--max-iterations 5", left_alone),
    (`"tolerance": 0.6`, "--tolerance 0.5", solved),
    (`"tolerance": 0.5, "max_iterations": 0`, "", failed),
    (`"tolerance": 0.5, "max_iterations": 0`, "--tolerance 0.75", left_alone),
    (`"tolerance": 0.5, "max_iterations": 0`, "--max-iterations 5", solved),
    (`"max_iterations": 0`, "--tolerance 0.5", failed),
    (`"max_iterations": 0`, "--tolerance 0.6", left_alone),
    (`"max_iterations": 0`, "--max-iterations 5", solved),
  )

  with_tool(() => {
    input = with_fields(`"solver": {` + solver + "}", leak)
    result = run_command("- out {options}", input: input)
    expect result.stdout == report_heading + line
    expect result.exit_code == if line == failed { 1 } else { 0 }
    expect result.stderr.contains("failed to converge") == (line == failed)
  })
}

test "a frame that doesn't converge is marked, and still saved" with scenarios {
  with_tool(() => {
    result = run_command("plume out --max-iterations 1")
    expect column(result.stdout, 1) == ["0", "1", "1"]
    expect column(result.stdout, 2) == ["converged", "FAILED", "FAILED"]
    expect result.stderr == "smoke: 2 of 3 frames failed to converge\n"
    expect result.exit_code == 1
    expect read_file_bytes("out/frame_0003.ppm") is not none
  })
}

test "a tighter tolerance is met, by more iterations" with scenarios {
  with_tool(() => {
    var last_iterations = 0
    for tolerance in [0.1, 1e-5, 1e-10] {
      result = run_command("plume out --tolerance {tolerance}")
      expect result.exit_code == 0
      expect column(result.stdout, 3).all(text => text.to_float() is some(x) and x < tolerance)
      iterations = column(result.stdout, 1)[2].to_int() else panic("it isn't a number")
      expect iterations > last_iterations
      last_iterations = iterations
    }
  })
}

// What's refused

test "a bad scene exits with 2, and its mistake is named" with scenarios {
  (input, mistake) = each(
    (`{"width": 0, "height": 2, "frames": 2, "sources": []}`, `"width": must be 1 to 65535`),
    (
      `{"width": 4, "height": 4, "frames": 1, "sources": [], "air": {"spread": -1}}`,
      `"air.spread": can't be negative`,
    ),
    (
      `{"width": 2, "height": 2, "frames": 3, "sources": [], "air": {"bouyancy": 1}}`,
      `"air": line 1: bouyancy isn't allowed here. Did you mean buoyancy?`,
    ),
    (
      `{"width": 8, "height": 8, "frames": 2, "sources": [{"x": 4, "y": 4, "radius": 1, `
        + `"keys": [{"frame": 5, "x": 1}, {"frame": 5, "y": 1}]}]}`,
      `"sources[0]": each key's frame must be after the one before it`,
    ),
  )

  with_tool(() => {
    expect run_command("- out", input: input)
      == CommandResult { exit_code: 2, stderr: "smoke: {mistake}\n" }
  })
}

test "a missing scene or a bad option exits with 2, and a folder that can't be made with 3"
    with scenarios {
  with_tool(() => {
    expect run_command("absent out")
      == CommandResult { exit_code: 2, stderr: "smoke: \"absent\": no such file or folder\n" }
    expect run_command("plume out --tolerance 0").exit_code == 2
    expect run_command("plume empty").exit_code == 3
  })
}

// Frames that another take left

fn warning(count: Int, first: Str) -> Text {
  "smoke: warning: frames left from another take: {count}, starting with {first}\n"
}

test "the end of an earlier, longer take is kept, with a warning" with scenarios {
  with_tool(() => {
    expect run_command("- out", input: empty_for(5)).stderr == ""
    write_file("out/frame_.ppm", "mine")
    write_file("out/frame_0001.png", "mine")
    report = run_command("empty elsewhere").stdout
    expect run_command("empty out")
      == CommandResult { stdout: report, stderr: warning(3, "frame_0003.ppm") }
    expect read_file_bytes("out/frame_0005.ppm") == copy "P6\n1 2\n255\nABCabc".bytes
  })
}

test "old frames are named before the count of frames that failed" with scenarios {
  with_tool(() => {
    write_file("out/frame_00001.ppm", "old")
    result = run_command("plume out --max-iterations 1")
    expect result.exit_code == 1
    expect result.stderr
      == warning(1, "frame_00001.ppm") + "smoke: 2 of 3 frames failed to converge\n"
  })
}

test "a folder that can't be listed gives no warning and no failure"
    with Fs, Disk, FileInfo, FileControl = FakeDisk.new(), Stdout, Console = FakeStdout.new() {
  Fs.files["out/frame_0003.ppm"] = []
  Fs.list.answer_next(:failed(:denied))
  expect render(scene.parse(empty), "out") == 0
  expect Fs.list.calls.size == 1 and Stderr.write never called
}

test "a take that loses its report warns only if its last frame was saved"
    with Fs, Disk, FileInfo, FileControl = FakeDisk.new() {
  Fs.files["out/frame_0003.ppm"] = []
  lost_line = each(1, 2)
  for _ in 0..lost_line { Stdout.write_unbuffered.answer_next(:done) }
  Stdout.write_unbuffered.answer_next(:failed(:closed))
  expect render(scene.parse(empty), "out") fails io.Error { .. }
  expect Stderr.write.calls.size == if lost_line == 2 { 1 } else { 0 }
}

// What may be in a folder before a take. `is_frame` is about the first name in the path.
table Planted  | path: Str                        | is_frame: Bool {
  zero         | "frame_0000.ppm"                 | true
  first        | "frame_0001.ppm"                 | true
  second       | "frame_0002.ppm"                 | true
  third        | "frame_0003.ppm"                 | true
  fourth       | "frame_0004.ppm"                 | true
  short        | "frame_1.ppm"                    | true
  long         | "frame_00001.ppm"                | true
  later        | "frame_10000.ppm"                | true
  huge         | "frame_99999999999999999999.ppm" | true
  folder       | "frame_0007.ppm/frame_0008.ppm"  | true
  nested       | "old/frame_0009.ppm"             | false
  no_digits    | "frame_.ppm"                     | false
  signed       | "frame_-001.ppm"                 | false
  lettered     | "frame_000a.ppm"                 | false
  other_digits | "frame_٣.ppm"                    | false
  capital      | "Frame_0005.ppm"                 | false
  prefixed     | "my_frame_0005.ppm"              | false
  other_format | "frame_0005.png"                 | false
  backup       | "frame_0005.ppm.bak"             | false
}

test "a take warns of just the frames that it didn't write, and changes no other file" (
  planted: List<Planted>,
) with scenarios {
  frames = each(1, 3)
  with_tool(() => {
    for entry in planted { write_file("out/{entry.path}", "old") }
    result = run_command("- out", input: empty_for(frames))
    expect result.exit_code == 0

    own = [Planted.first, :second, :third]
    var left = List<Text>()
    for entry in Planted.all {
      found = read_file_bytes("out/{entry.path}")
      if own[..frames].has(entry) {
        expect found == copy "P6\n1 2\n255\nABCabc".bytes
      } else if planted.has(entry) {
        expect found == copy "old".bytes
        if entry.is_frame { left.push(entry.path.cut('/').0) }
      } else {
        expect found is none
      }
    }

    expect result.stderr == if left.min() is some(first) { warning(left.size, first) } else { "" }
  })
}
