// The command line. This is the only module that reads files or prints.
import cli
import io
import system
import ./bills { Bills }
import ./money
import ./sheet { BadInput }

// Compares an insurer's monthly bills with an employer's enrollment history.
data Options {
  bills: Files,  // the insurer's bills (CSV)
}

Options is cli.Cli { bills as "BILL" }

type Files = List<cli.File> where it.size > 0, "is required"

// Passes the file's text to `parse`, and adds the file's name to any complaint.
fn read_file<T: Owned>(file: cli.File, parse: fn(Str) -> T fails BadInput) -> T {
  text = io.read_text(file.path()) catch e { fail BadInput { message: e.unquoted() } }
  parse(text) catch e { fail BadInput { message: "{file.text()}: {e.message}" } }
}

fn check(options: Options) -> Text {
  var bills = Bills.new()
  for file in options.bills { read_file(file, text => bills.add_file(file.text(), text)) }
  "Billed {money.show(bills.lines.sum(line => line.amount))}\n"
}

fn main() -> u8 {
  options = cli.read<Options>("billcheck") catch e { return cli.report(e) }
  output = check(options) catch e {
    return io.report(2, "billcheck: {system.unquoted_line(e.message)}")
  }

  io.write_stdout(output) catch e { return io.report(3, "billcheck: output was lost: {e}") }

  0
}
