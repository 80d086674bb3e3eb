// The folder that a run began in. Its path may come to lead to another product, if a link is
// changed or the folder is moved, so its files are reached through the open folder. It has just
// three ways to change a file: `replace_ledger`, `save_unchecked` and `publish`.

import file_changes { PendingFile, SaveOptions, with_uncommitted_file_in }
import io
import system { OpenFile }
import ./catalog { Edition }
import ./product_file { ProductFile }

// Other runs wait until this is dropped.
pub type ProductFolder { path: Path, opened: io.Folder, lock: io.Lock }

pub data ChangedLedger {}

// Waits for the run's turn, since two at once could each give the next number to a different
// message.
pub fn ProductFolder.open(path: Path) -> ProductFolder {
  claim never uses files except [io.Folder.open_to_edit, io.Folder.lock]

  opened = io.Folder.open_to_edit(path)
  lock = opened.lock()
  ProductFolder { path, opened, lock }
}

// Whether anything has the file's name, even a link to a file that's gone.
pub fn ProductFolder.has(self, file: ProductFile) -> Bool { @opened.stat(file.name()) is not none }

pub fn ProductFolder.is_link(self, file: ProductFile) -> Bool {
  @opened.stat(file.name())?.kind == :link
}

// Whether the latest read was of this file, and gave these bytes.
pub spec fn was_just_read(wanted: ProductFile, contents: [u8]) -> Bool {
  last ProductFolder.read(_, file) returned got and file == wanted and got == contents
}

pub fn ProductFolder.read(self, file: ProductFile) -> List<u8> {
  claim never uses files except [files.read]
  claim if succeeds {
    (last io.Folder.read(_, name, _) returned got and name == file.name() and got == result)
      or (last ProductFolder.read_through_link(_, link) returned linked
        and link == file
        and linked == result)
  }

  @opened.read(file.name()) catch io.Error { reason: :link, .. } { @read_through_link(file) }
}

// An open folder follows no link, so this has to go by the folder's path. That may lead to another
// product by now, so it only reads what it has opened once that's known to be this product's.
fn ProductFolder.read_through_link(self, file: ProductFile) -> List<u8> {
  link = file.path_in(@path)
  target = io.open(link)
  switched = @opened.error(file.name(), :changed)

  // This rules out a target outside the folder that the path leads to, as when the path is switched
  // between these two calls. Only a target that's inside has a name that can be checked.
  target_name =
    io.real_path(link).strip_prefix("{io.real_path(@path).trim_suffix("/")}/") else fail switched

  // This rules out having opened another product's file, or another of this one's.
  if not @holds(target_name, target.stat()) { fail switched }

  // This rules out having followed another product's link to a file that the two share, as they
  // might by a hard link. This product's own link may lead somewhere else.
  if not @holds("", io.stat(@path)) { fail switched }
  target.read_all()
}

// Whether this very file is at that name in the open folder. "" is the folder itself.
fn ProductFolder.holds(self, name: Str, file: io.Stat?) -> Bool {
  file is some(wanted) and @opened.stat(name) is some(found) and found.is_same_file(wanted)
}

fn ProductFolder.refuse_changed_ledger(self, was: [u8]) {
  contents = @read(:ledger) catch e {
    if e.reason is :missing | :is_folder | :changed { fail ChangedLedger {} }
    fail e
  }

  if contents != was { fail ChangedLedger {} }
}

// A pull or an editor doesn't take the lock, so the ledger may no longer be what it `was`.
pub fn ProductFolder.replace_ledger(self, was: [u8], now: [u8]) {
  claim before with_uncommitted_file_in(_, name, _, _) { name == ProductFile.ledger.name() }
  claim before OpenFile.write_at(_, at, contents) { at == 0 and contents == now }

  // It's only replaced once the new file is on disk, and the old one has just been found unchanged.
  claim before PendingFile.commit_unsynced(_) {
    was_just_read(:ledger, was)
      and OpenFile.write_at returned _
      and after OpenFile.write_at(_, _, _) returned _ { OpenFile.sync returned _ }
  }

  claim if succeeds { PendingFile.commit_unsynced returned _ }
  claim never uses files except [
    files.read,
    with_uncommitted_file_in,
    OpenFile.write_at,
    OpenFile.sync,
    PendingFile.commit_unsynced,
  ]

  name = ProductFile.ledger.name()
  @refuse_changed_ledger(was)
  with_uncommitted_file_in(@opened, name, SaveOptions { mode: 0o666 }, draft => {
    {
      draft.file.write_at(0, now)
      draft.file.sync()
    } catch reason {
      fail @opened.error(name, reason)
    }

    // Writing can be slow, so it looks again when there's only the rename left to do.
    @refuse_changed_ledger(was)
    draft.commit_unsynced()
  })
}

pub fn ProductFolder.sync_file(self, file: ProductFile) {
  claim never uses files except [file_changes.sync_reachable]

  file_changes.sync_reachable(@opened, [file.name()])
}

pub fn ProductFolder.sync_names(self) {
  claim never uses files except [io.Folder.sync]

  @opened.sync()
}

pub fn ProductFolder.save_unchecked(self, edition: Edition, bytes: [u8]) {
  claim before io.Folder.save(_, name, contents, _, _) {
    name == ProductFile.unchecked(edition.name).name() and contents == bytes
  }

  claim succeeds == (io.Folder.save returned _)
  claim never uses files except [io.Folder.save]

  @opened.save(ProductFile.unchecked(edition.name).name(), bytes)
}

// Puts the edition's unchecked table in the place of its last one.
pub fn ProductFolder.publish(self, edition: Edition) {
  claim before io.Folder.rename(_, from, to, durable, into) {
    from == ProductFile.unchecked(edition.name).name()
      and to == ProductFile.table(edition.name).name()
      and durable
      and into is none
  }

  claim succeeds == (io.Folder.rename returned _)
  claim never uses files except [io.Folder.rename]

  @opened.rename(ProductFile.unchecked(edition.name).name(), ProductFile.table(edition.name).name())
}
