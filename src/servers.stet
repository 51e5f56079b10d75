// The two servers together.
import ./case_server { CaseServer }
import ./document_server { DocumentServer }
import ./records { Case }
import ./schedule { Listing }

pub data Servers { cases: CaseServer, documents: DocumentServer }

pub fn from_env() -> Servers {
  Servers { cases: case_server.from_env(), documents: document_server.from_env() }
}

// A failure that ends the run, because a server can't be used.
pub data ServerFailure { message: LogLine }

// The cases are read last, so that they include any case that a new document names.
pub fn Servers.list(self) -> Listing {
  documents = @documents.list() catch e {
    fail ServerFailure { message: "can't list the documents: {e}" }
  }

  Listing(@list_cases(), documents)
}

pub fn Servers.list_cases(self) -> List<Case> {
  @cases.list() catch e { fail ServerFailure { message: "can't list the cases: {e}" } }
}

pub fn Servers.check_they_answer(self) {
  _ = @documents.check_health() catch e {
    fail ServerFailure { message: "stopped, as the document server isn't working: {e}" }
  }

  _ = @cases.check_health() catch e {
    fail ServerFailure { message: "stopped, as the case server isn't working: {e}" }
  }
}
