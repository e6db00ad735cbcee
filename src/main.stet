// pace: reads a hotel chain's booking history, and compares its future nights with last year's.
// Only this module touches files and streams.
import cli
import io
import system
import ./curve
import ./export
import ./groups
import ./hotel { Hotel }
import ./input
import ./options { BadRequest, Command }
import ./report
import ./rows { BadInput, File }
import ./viewpoint { Viewpoint }

const exit_bad_input: u8 = 1
const exit_bad_request: u8 = 2
const exit_output_lost: u8 = 3

fn read_csv(folder: Path, name: Str) -> Text {
  path: Path = "{folder}/{name}"
  io.read_text(path) catch io.Error { reason: :not_utf8, .. } {
    fail rows.bad_encoding(name, io.read(path))
  }
}

fn read_folder(folder: Path) -> List<Hotel> {
  room_counts = read_csv(folder, "rooms.csv")
  events = read_csv(folder, "events.csv")
  holds = read_csv(folder, "holds.csv")
  reservations = read_csv(folder, "reservations.csv")
  input.read_hotels(input.Files {
    room_counts: File { name: "rooms.csv", text: room_counts },
    events: File { name: "events.csv", text: events },
    holds: File { name: "holds.csv", text: holds },
    reservations: File { name: "reservations.csv", text: reservations },
  })
}

fn run(command: Command) -> Text {
  match command {
    :report(folder, selection, detail) => {
      report.render(selection.scope(read_folder(folder.path())), detail)
    }
    :export(folder, selection, detail) => {
      export.render(selection.scope(read_folder(folder.path())), detail)
    }
    :groups(folder, selection) => groups.render(selection.scope(read_folder(folder.path())))
    :curve(folder, name, night, settings) => {
      chain = read_folder(folder.path())
      as_of = options.day_seen(settings.as_of, chain)
      hotels = options.choose_hotels(chain, [name], as_of)
      view = Viewpoint { as_of, no_groups: settings.no_groups }
      curve.render(hotels[0], night.day_number(), view, settings.days)
    }
  }
}

fn report_error(exit_code: u8, message: Str) -> u8 {
  io.report(exit_code, "pace: {system.unquoted_line(message)}")
}

fn main() -> u8 {
  command = cli.read<Command>("pace") catch e { return cli.report(e) }
  output = run(command) catch failure {
    return match failure {
      BadInput(e) => report_error(exit_bad_input, "{e}")
      BadRequest(e) => report_error(exit_bad_request, e.problem)
      io.Error(e) => report_error(exit_bad_request, "{e}")
    }
  }

  io.with_stdout(print => print(output)) catch e {
    return report_error(exit_output_lost, "the output is incomplete: {e}")
  }

  0
}
