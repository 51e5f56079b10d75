// The two servers together.
import ./api { Clocks }
import ./case_server { CaseServer }
import ./document_server { DocumentServer }
import ./records { Case }
import ./schedule { Listing }

pub data Servers { cases: CaseServer, documents: DocumentServer }

pub data BadSetting { message: LogLine }

pub fn from_env() -> Servers {
  (Servers { cases: case_server.from_env(), documents: document_server.from_env() }) catch e {
    fail BadSetting { message: "{e}" }
  }
}

// A failure that ends the run, because a server can't be used.
pub data ServerFailure { message: LogLine }

// The cases are read last, so that they include any case that a new document names.
pub fn Servers.list(self) -> Listing {
  documents = @documents.list() catch e {
    fail ServerFailure { message: "can't list the documents: {e}" }
  }

  Listing(@list_cases(), documents)
}

pub fn Servers.list_cases(self) -> List<Case> {
  @cases.list() catch e { fail ServerFailure { message: "can't list the cases: {e}" } }
}

const max_clock_difference = 5m

// A wrong clock would end periods and holds early, so each server has to confirm this machine's.
pub fn Servers.check_clocks(self) {
  claim succeeds
    == ((any CaseServer.check_health returned clocks { are_within_five_minutes(clocks) })
      and any DocumentServer.check_health returned clocks { are_within_five_minutes(clocks) })

  documents = @documents.check_health() catch e {
    fail ServerFailure { message: "can't check the document server's clock: {e}" }
  }

  check_agreement("document server", documents)

  cases = @cases.check_health() catch e {
    fail ServerFailure { message: "can't check the case server's clock: {e}" }
  }

  check_agreement("case server", cases)
}

fn check_agreement(name: Literal, clocks: Clocks) {
  server = clocks.server else fail ServerFailure {
    message: "can't check the {name}'s clock: its Date header is missing or can't be read",
  }

  if max(server, clocks.machine) - min(server, clocks.machine) > max_clock_difference {
    fail ServerFailure {
      message: "stopped, as the {name}'s clock says {server}, but this machine's says {clocks.machine}",
    }
  }
}

spec fn are_within_five_minutes(clocks: Clocks) -> Bool {
  clocks.server is some(server)
    and -300_000_000 <= server.micros() - clocks.machine.micros() <= 300_000_000
}

pub fn Servers.check_documents_answer(self) {
  _ = @documents.check_health() catch e {
    fail ServerFailure { message: "stopped, as the document server isn't working: {e}" }
  }
}

pub fn Servers.check_they_answer(self) {
  @check_documents_answer()
  _ = @cases.check_health() catch e {
    fail ServerFailure { message: "stopped, as the case server isn't working: {e}" }
  }
}
