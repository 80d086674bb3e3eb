// Loads numbers.json at the start of a run, and records the numbers that the run gives out.

import file_changes { PendingFile }
import io
import ./ledger { Ledger }
import ./product_folder { ChangedLedger, ProductFolder, was_just_read }

pub data NoLedger {}

// The ledger as a run first read it, and the bytes of its file.
pub data LoadedLedger { ledger: Ledger, contents: List<u8> }

// A missing ledger isn't an empty one, since starting again would give out shipped numbers.
pub fn load_ledger(folder: ProductFolder) -> LoadedLedger {
  claim if succeeds {
    last Ledger.parse(result.contents) returned parsed
      and identical(parsed, result.ledger)
      and was_just_read(:ledger, result.contents)
  }

  contents = folder.read(:ledger) catch io.Error { reason: :missing, .. } { fail NoLedger {} }
  LoadedLedger { ledger: Ledger.parse(contents), contents }
}

// If no number is new, the file is left alone, but whoever wrote it may not have synced it.
pub fn record_numbers(folder: ProductFolder, loaded: LoadedLedger, ledger: Ledger) {
  claim if succeeds {
    io.Folder.sync(_, "") returned _
      and (ledger.numbers == loaded.ledger.numbers or ProductFolder.replace_ledger returned _)
  }

  // It's only replaced to add a number, and only if it still has the bytes that were loaded.
  claim before ProductFolder.replace_ledger(_, was, now) {
    ledger.numbers != loaded.ledger.numbers
      and was == loaded.contents
      and now == ledger.file_contents().bytes
      and io.Folder.sync never called
  }

  claim ProductFolder.replace_ledger.calls.size <= 1
  claim if fails ChangedLedger(_) { PendingFile.commit_unsynced never called }
  claim never uses files except [
    ProductFolder.replace_ledger,
    ProductFolder.sync_file,
    ProductFolder.sync_names,
  ]

  if ledger.numbers == loaded.ledger.numbers {
    folder.sync_file(:ledger)
  } else {
    folder.replace_ledger(loaded.contents, ledger.file_contents())
  }

  folder.sync_names()
}
