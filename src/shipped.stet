// Checks the ledger against shipped.json, which is its copy from the last release.

import io
import ./ledger { Ledger, SharedNumber, Unreadable, keeps_numbers }
import ./product_file { ProductFile }
import ./product_folder { ProductFolder }

pub data BadShippedFile { reason: Text }

// Whether the ledger has every number in shipped.json under the same key, or there's no such file.
pub spec fn has_shipped_numbers(ledger: Ledger) -> Bool {
  (any Ledger.parse(contents) returned shipped {
    keeps_numbers(shipped, ledger)
      and any ProductFolder.read(_, file) returned got { file == :shipped and got == contents }
  })
    or any io.Folder.stat(_, name) returned found {
      name == ProductFile.shipped.name() and found is none
    }
}

// A table has no keys, so only the last release's ledger can show that a number has changed hands.
pub fn check_against_shipped(folder: ProductFolder, ledger: Ledger) {
  claim if succeeds { has_shipped_numbers(ledger) }

  // A link to a file that's gone also reads as missing, and mustn't turn the check off.
  if not folder.has(:shipped) { return }
  contents = folder.read(:shipped)
  shipped = Ledger.parse(contents) catch problem {
    fail BadShippedFile {
      reason: match problem {
        Unreadable(e) => e.reason
        SharedNumber(e) => e.reason()
      },
    }
  }

  if ledger.lowest_lost_line(shipped) is some(lost) { fail lost }
}
