// Helpers that run the real main on a simulated machine. The tests are in commands/, by subject.
import csv
import server/scenarios { CommandResult, run_command, write_file }
import ./printed

pub const example_rooms: Str = embed "../example/rooms.csv"
pub const example_events: Str = embed "../example/events.csv"
pub const example_holds: Str = embed "../example/holds.csv"
pub const example_reservations: Str = embed "../example/reservations.csv"

pub const bay = "Bay,2026-01-01,100,"

// The rows below each file's header. `stays` are those of reservations.csv.
pub data Rows {
  rooms: Text = "Harbor,2025-01-01,100,",
  events: Text = "",
  holds: Text = "",
  stays: Text = "",
}

// Runs a scene with the files of example/ in the folder "in".
pub fn with_example(scene: fn()) {
  files = [
    ("in/rooms.csv", example_rooms),
    ("in/events.csv", example_events),
    ("in/holds.csv", example_holds),
    ("in/reservations.csv", example_reservations),
  ]
  scenarios.run(main, autostart: false, files: files.map(x => (x.0, x.1.bytes)), scene)
}

// Runs a scene with these rows in place of the example's.
pub fn with_rows(rows: Rows, scene: fn()) {
  with_example(() => {
    write_file("in/rooms.csv", "{example_rooms.lines()[0]}\n{rows.rooms}")
    write_file("in/events.csv", "{example_events.lines()[0]}\n{rows.events}")
    write_file("in/holds.csv", "{example_holds.lines()[0]}\n{rows.holds}")
    write_file("in/reservations.csv", "{example_reservations.lines()[0]}\n{rows.stays}")
    scene()
  })
}

// Expects the command to succeed.
pub fn output_of(command: Str) -> Text {
  outcome = run_command(command)
  expect outcome.exit_code == 0 and outcome.stderr == ""
  outcome.stdout
}

// Returns the rows below the header, without the quotes that a row with a minus sign gets.
pub fn exported(arguments: Str) -> List<Text> {
  text = output_of("export in {arguments}")
  csv.rows(text, ',')[1..].map(cells => cells.join(","))
}

pub fn table_of(command: Str, title: Str) -> List<Text> { printed.rows(output_of(command), title) }

pub fn reported(arguments: Str, title: Str) -> List<Text> {
  table_of("report in {arguments}", title)
}

pub fn listed(arguments: Str) -> List<Text> {
  printed.group_rows(output_of("groups in {arguments}"))
}

pub fn refusal(exit_code: u8, message: Str) -> CommandResult {
  CommandResult { exit_code, stderr: "pace: {message}\n" }
}
