// disposal --folder FOLDER
//
// Checks the retention rules in FOLDER/rules.json.
import cli
import io
import ./rules

// Disposes of a legal charity's expired cases and documents.
data Options is cli.Cli { folder: cli.File }

fn main() -> u8 {
  options = cli.read<Options>("disposal") catch e { return cli.report(e) }
  _ = rules.parse(io.read("{options.folder.path()}/rules.json")) catch e {
    return io.report(2, "disposal: can't read rules.json: {e}")
  }

  0
}
