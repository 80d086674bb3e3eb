// The folder that a run began in. Its path may come to lead to another product, if a link is
// changed or the folder is moved, so its files are reached through the open folder.

import io
import ./product_file { ProductFile }

pub type ProductFolder { path: Path, pub readonly opened: io.Folder }

pub fn ProductFolder.open(path: Path) -> ProductFolder {
  ProductFolder { path, opened: io.Folder.open_to_edit(path) }
}

pub fn ProductFolder.read(self, file: ProductFile) -> List<u8> {
  claim never uses files except [files.read]
  claim if succeeds {
    (last io.Folder.read(_, name, _) returned got and name == file.name() and got == result)
      or (last ProductFolder.read_through_link(_, link) returned linked
        and link == file
        and linked == result)
  }

  @opened.read(file.name()) catch io.Error { reason: :link, .. } { @read_through_link(file) }
}

// An open folder follows no link, so this has to go by the folder's path. That may lead to another
// product by now, so it only reads what it has opened once that's known to be this product's.
fn ProductFolder.read_through_link(self, file: ProductFile) -> List<u8> {
  link = file.path_in(@path)
  target = io.open(link)
  switched = @opened.error(file.name(), :changed)

  // This rules out a target outside the folder that the path leads to, as when the path is switched
  // between these two calls. Only a target that's inside has a name that can be checked.
  target_name =
    io.real_path(link).strip_prefix("{io.real_path(@path).trim_suffix("/")}/") else fail switched

  // This rules out having opened another product's file, or another of this one's.
  if not @has(target_name, target.stat()) { fail switched }

  // This rules out having followed another product's link to a file that the two share, as they
  // might by a hard link. This product's own link may lead somewhere else.
  if not @has("", io.stat(@path)) { fail switched }
  target.read_all()
}

// Whether this very file is at that name in the open folder. "" is the folder itself.
fn ProductFolder.has(self, name: Str, file: io.Stat?) -> Bool {
  file is some(wanted) and @opened.stat(name) is some(found) and found.is_same_file(wanted)
}
