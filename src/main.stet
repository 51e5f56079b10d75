// disposal --folder FOLDER plan
//
// FOLDER has the charity's rules. CASES_URL and DOCUMENTS_URL say where the two servers are, and
// CASES_TOKEN and DOCUMENTS_TOKEN are their tokens.
import cli
import client
import io
import time
import ./folder { FolderFailure }
import ./report
import ./schedule { Schedule }
import ./servers { ServerFailure }

// Disposes of a legal charity's expired cases and documents.
data Options {
  folder: cli.File,  // the folder that has rules.json
  command: Command,
}

type Command =
  | plan  // show how long each record has to be kept, and change nothing

Options is cli.Cli { folder as "--folder FOLDER", command as "COMMAND" }

data BadSetting { message: LogLine }

fn plan(path: Path) {
  remote = servers.from_env() catch e { fail BadSetting { message: "{e}" } }
  rules = folder.read_rules(path)
  gone = folder.read_ledger(path).gone()
  report.print_schedule(Schedule(remote.list(), rules, gone), time.date(Clock.now()))
}

fn main() -> u8 {
  options = cli.read<Options>("disposal") catch e { return cli.report(e) }
  with Http = client.new_pool(quiet: true) {
    plan(options.folder.path()) catch e {
      return match e {
        BadSetting(failure) => io.report(2, "disposal: {failure.message}")
        FolderFailure(failure) => io.report(2, "disposal: {failure.message}")
        ServerFailure(failure) => io.report(3, "disposal: {failure.message}")
      }
    }
  }

  0
}
