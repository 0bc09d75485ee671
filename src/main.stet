import cli
import io
import json
import system
import ./character { Character }
import ./picture
import ./prose
import ./scene
import ./solver

// Prints an order to draw an isometric scene in, and cuts the objects that no order would suit.
// The scene has a line for each object: NAME X Y Z WIDTH DEPTH HEIGHT.
data Options {
  file: cli.FileOrDash?,  // the scene, which is otherwise read from standard input
  // the walking character's size
  character: Character = Character { width: 1, depth: 1, height: 2 },
  format: Format = :text,  // what to print
}

type Format = text | json | svg

Options is cli.Cli {
  file as "FILE", character as "-c --character WxDxH", format as "-f --format"
}

table Failure  | exit_code: u8 {
  bad_scene    | 1
  read_failed  | 2
  write_failed | 3
}

// With no ports, this can't read a clock or a random number, so its answer is always the same.
fn answer(input: [u8], options: Options) -> Text uses nothing {
  result = solver.solve(scene.parse(input), options.character)
  match options.format {
    :text => prose.write(result)
    :json => json.encode(result) + "\n"
    :svg => picture.write(result)
  }
}

fn report_failure(failure: Failure, message: Str) -> u8 {
  io.report(failure.exit_code, "isosort: {system.unquoted_line(message)}")
}

fn main() -> u8 {
  options = cli.read<Options>("isosort") catch e { return cli.report(e) }
  input = io.reader_or_stdin(options.file?.path()).read_all() catch e {
    return report_failure(:read_failed, "{e}")
  }

  output = answer(input, options) catch bad {
    return report_failure(:bad_scene, "line {bad.line_number}: {bad.problem}")
  }

  io.with_stdout(add => add(output)) catch e {
    return report_failure(:write_failed, "the output is incomplete: {e}")
  }

  0
}
