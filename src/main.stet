import cli
import io
import json { Json }
import system
import ./broken_marks { BrokenMark }
import ./character { Character }
import ./picture { Painted }
import ./placement { BadPosition }
import ./position { Position }
import ./prose { Described }
import ./report { Report }
import ./scene { BadLine }
import ./solver

// Prints an order to draw an isometric scene in, and cuts the objects that no order would suit.
// The scene has a line for each object: NAME X Y Z WIDTH DEPTH HEIGHT, then "whole" to keep it
// uncut.
data Options {
  file: cli.FileOrDash?,  // the scene, which is otherwise read from standard input
  // the walking character's size (1x1x2 by default), or with --walkable, each character's
  sizes: List<Text> = [],
  walkable: Bool = false,  // make the characters' cuts in the drawing order
  at: Position? = none,    // with --walkable, say how to draw the first character there
  format: Format = :text,  // what to print
}
  where characters_given(sizes, walkable) is not none,
    "--character must be WIDTHxDEPTHxHEIGHT, such as 1x1x2, each from 1 to 10^15",
    walkable or at is none, "--at needs --walkable"

type Format = text | json | svg

Options is cli.Cli {
  file as "FILE", sizes as "-c --character WxDxH", at as "--at X,Y,Z", format as "-f --format"
}

// Without --walkable, a later size replaces an earlier one, which isn't even read.
fn characters_given(sizes: [Text], is_walkable: Bool) -> List<Character>? {
  if sizes.is_empty() { return [Character { width: 1, depth: 1, height: 2 }] }

  var characters = List<Character>()
  for size in if is_walkable { sizes } else { sizes.last_items(1) } {
    characters.push(try Character.read(size))
  }

  characters
}

table Failure  | exit_code: u8 {
  bad_scene    | 1
  read_failed  | 2
  bad_position | 2
  write_failed | 3
}

// With no ports, this can't read a clock or a random number, so its answer is always the same.
fn answer(input: [u8], options: Options) -> Text uses nothing {
  characters = characters_given(options.sizes, options.walkable) else panic("Options checks them")
  objects = scene.parse(input)
  if options.walkable {
    write(solver.solve_walkable(objects, characters, options.at), options.format)
  } else {
    write(solver.solve(objects, characters[0]), options.format)
  }
}

fn write<Ending: Described + Json + Painted>(report: Report<Ending>, format: Format) -> Text {
  match format {
    :text => prose.write(report)
    :json => json.encode(report) + "\n"
    :svg => picture.write(report)
  }
}

fn report_failure(failure: Failure, message: Str) -> u8 {
  io.report(failure.exit_code, "isosort: {system.unquoted_line(message)}")
}

fn main() -> u8 {
  options = cli.read<Options>("isosort") catch e { return cli.report(e) }
  input = io.reader_or_stdin(options.file?.path()).read_all() catch e {
    return report_failure(:read_failed, "{e}")
  }

  output = answer(input, options) catch e {
    return match e {
      BadLine(bad) => report_failure(:bad_scene, "line {bad.line_number}: {bad.problem}")
      BrokenMark(broken) =>
        report_failure(:bad_scene, "line {broken.line_number}: {prose.write_refusal(broken)}")
      BadPosition(:inside(name)) =>
        report_failure(:bad_position, "the character shares space with {name}")
      BadPosition(:unsupported) =>
        report_failure(:bad_position, "the character has nothing to stand on")
    }
  }

  io.with_stdout(add => add(output)) catch e {
    return report_failure(:write_failed, "the output is incomplete: {e}")
  }

  0
}
