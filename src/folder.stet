// The command's folder: the charity's rules.json, the ledger, and the register that's made from it.
import io
import json
import ./ledger { Ledger }
import ./register
import ./rules { Rules }

pub data FolderFailure { message: LogLine }

pub data AlreadyRunning {}

// Keeps other runs out until the result is dropped.
pub fn lock(folder: Path) -> io.Lock {
  io.lock("{folder}/", 0s) catch e {
    if e.reason is :busy { fail AlreadyRunning {} }
    fail FolderFailure { message: "can't lock the folder: {e}" }
  }
}

// A command that was cut short may have saved a change that a power cut would still undo. This
// makes it last, before anyone is told that it's already done.
pub fn lock_and_sync(folder: Path) -> io.Lock {
  held = lock(folder)
  io.sync(folder) catch e { fail FolderFailure { message: "can't sync the folder: {e}" } }
  held
}

pub fn read_rules(folder: Path) -> Rules {
  rules.parse(io.read("{folder}/rules.json")) catch e {
    fail FolderFailure { message: "can't read rules.json: {e}" }
  }
}

pub fn read_ledger(folder: Path) -> Ledger {
  {
    saved = io.read("{folder}/ledger.json") catch io.Error { reason: :missing, .. } {
      return Ledger()
    }

    json.decode_saved<Ledger>(saved)
  } catch e {
    fail FolderFailure { message: "can't read ledger.json: {e}" }
  }
}

// The ledger is saved first, so a crash can only leave the register behind it, and the next save
// catches up. A register that says anything else means a lost ledger or an edit, and is left alone.
pub fn save(folder: Path, ledger: Ledger) {
  claim before write_register(_, text) {
    write_ledger returned _
      and last read_register returned was
      and (text.bytes.starts_with(was) or register.to_old_csv(ledger).bytes.starts_with(was))
  }

  // It has only succeeded if both files are on the disk.
  claim if succeeds { write_ledger returned _ and write_register returned _ }
  claim before write_ledger(_, written) { identical(written, ledger) }
  claim before write_register(_, text) { text == register.to_csv(ledger) }

  text = register.to_csv(ledger)
  check_register(folder, text, ledger)
  write_ledger(folder, ledger)
  write_register(folder, text)
}

// This is for a change that adds no entry. It writes one file, so it can't be left half done.
pub fn save_proposals(folder: Path, ledger: Ledger) {
  claim if succeeds { write_ledger returned _ }
  claim before write_ledger(_, written) { identical(written, ledger) }
  claim never uses io.save except [write_ledger]

  refuse_edited_register(folder, ledger)
  write_ledger(folder, ledger)
}

pub fn refuse_edited_register(folder: Path, ledger: Ledger) {
  check_register(folder, register.to_csv(ledger), ledger)
}

// `text` is the ledger's register.
fn check_register(folder: Path, text: Str, ledger: Ledger) {
  was = read_register(folder)
  if not text.bytes.starts_with(was) and not register.to_old_csv(ledger).bytes.starts_with(was) {
    fail FolderFailure {
      message: "register.csv doesn't match ledger.json, so one of them has been lost or edited",
    }
  }
}

fn read_register(folder: Path) -> List<u8> {
  io.read("{folder}/register.csv") catch e {
    if e.reason is :missing { return [] }
    fail FolderFailure { message: "can't read register.csv: {e}" }
  }
}

fn write_ledger(folder: Path, ledger: Ledger) {
  claim if succeeds { io.save returned _ }
  claim before io.save(_, saved, durable) { durable and json.spells(saved, ledger) }

  io.save("{folder}/ledger.json", json.encode(ledger)) catch e {
    fail FolderFailure { message: "can't save ledger.json: {e}" }
  }
}

fn write_register(folder: Path, text: Str) {
  claim if succeeds { io.save returned _ }
  claim before io.save(_, saved, durable) { durable and saved == text.bytes }

  io.save("{folder}/register.csv", text) catch e {
    fail FolderFailure { message: "can't save register.csv: {e}" }
  }
}
