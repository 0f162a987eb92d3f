// These tests run the real main on a simulated machine.
import server/scenarios { CommandResult, read_file_bytes, run_command }

const empty = `
  {"width": 1, "height": 2, "frames": 2, "sources": [],
   "look": {"top": "#414243", "bottom": "#616263"}}
  `

const plume = `
  {"width": 12, "height": 12, "frames": 3,
   "sources": [{"x": 6, "y": 8, "radius": 3, "first_frame": 2}]}
  `

fn with_tool(commands: fn()) {
  scenarios.run(main, autostart: false, files: [("empty", empty), ("plume", plume)], commands)
}

fn column(report: Str, at: Int) -> List<Text> {
  report.lines()[1..].map(line => Text(line.split('\t').get(at) else panic("a column is missing")))
}

test "each step saves a frame and reports on it" with scenarios {
  with_tool(() => {
    report = "frame\titerations\tstatus\tworst_divergence\n1\t0\tconverged\t0\n2\t0\tconverged\t0\n"
    expect run_command("empty shots/one") == CommandResult { stdout: report }
    expect run_command("- piped", input: empty) == CommandResult { stdout: report }
    for name in ["shots/one/frame_0001.ppm", "shots/one/frame_0002.ppm", "piped/frame_0002.ppm"] {
      expect read_file_bytes(name) == copy "P6\n1 2\n255\nABCabc".bytes
    }

    expect read_file_bytes("shots/one/frame_0003.ppm") is none
  })
}

test "a frame that doesn't converge is marked, and still saved" with scenarios {
  with_tool(() => {
    result = run_command("plume out --max-iterations 1")
    expect column(result.stdout, 1) == ["0", "1", "1"]
    expect column(result.stdout, 2) == ["converged", "FAILED", "FAILED"]
    expect result.stderr == "smoke: 2 of 3 frames failed to converge\n"
    expect result.exit_code == 1
    expect read_file_bytes("out/frame_0003.ppm") is not none
  })
}

test "a tighter tolerance is met, by more iterations" with scenarios {
  with_tool(() => {
    var last_iterations = 0
    for tolerance in [0.1, 1e-5, 1e-10] {
      result = run_command("plume out --tolerance {tolerance}")
      expect result.exit_code == 0
      expect column(result.stdout, 3).all(text => text.to_float() is some(x) and x < tolerance)
      iterations = column(result.stdout, 1)[2].to_int() else panic("it isn't a number")
      expect iterations > last_iterations
      last_iterations = iterations
    }
  })
}

test "smoke that's paler than the background gets a warning" with scenarios {
  with_tool(() => {
    color = each("#420000", "#004300", "#000044")
    result = run_command("- out", input: empty.replace(`"top"`, `"smoke": "` + color + `", "top"`))
    expect result.exit_code == 0 and result.stderr.starts_with("smoke: warning: smoke only darkens")
  })
}

test "bad input exits with 2, and a folder that can't be made with 3" with scenarios {
  with_tool(() => {
    expect run_command("absent out")
      == CommandResult { exit_code: 2, stderr: "smoke: \"absent\": no such file or folder\n" }
    expect run_command("- out", input: empty.replace(`"width": 1`, `"width": 0`))
      == CommandResult { exit_code: 2, stderr: "smoke: \"width\": must be 1 to 65535\n" }
    expect run_command("plume out --tolerance 0").exit_code == 2
    expect run_command("plume empty").exit_code == 3
  })
}

expect frame_name(7, 9999) == "frame_0007.ppm"
expect frame_name(7, 10_000) == "frame_00007.ppm"
