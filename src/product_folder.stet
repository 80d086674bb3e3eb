// The folder that a run began in. Its path may come to lead to another product, if a link is
// changed or the folder is moved, so its files are reached through the open folder.

import io

pub type ProductFolder { path: Path, pub readonly opened: io.Folder }

pub fn ProductFolder.open(path: Path) -> ProductFolder {
  ProductFolder { path, opened: io.Folder.open_to_edit(path) }
}

// `name` is a file at the top of the folder, or in languages/.
pub fn ProductFolder.read(self, name: Str) -> List<u8> {
  claim never uses files except [files.read]
  claim if succeeds {
    (last io.Folder.read(_, file, _) returned got and file == name and got == result)
      or (last ProductFolder.read_through_link(_, link) returned linked
        and link == name
        and linked == result)
  }

  @opened.read(name) catch io.Error { reason: :link, .. } { @read_through_link(name) }
}

// An open folder follows no link, so this has to go by the path. It fails if that has led to a file
// in any other folder.
fn ProductFolder.read_through_link(self, name: Str) -> List<u8> {
  // A link can't lead out of the folder that's written just before the last name.
  link: Path = if name.strip_prefix("languages/") is some(last) {
    "{@path}/languages/{last}"
  } else {
    "{@path}/{name}"
  }

  file = io.open(link)
  target = io.real_path(link)
  if target.strip_prefix("{io.real_path(@path).trim_suffix("/")}/") is some(inside)
      and @has(inside, file.stat())
      and @has("", io.stat(@path)) {
    return file.read_all()
  }

  fail @opened.error(name, :changed)
}

// Whether this very file is at that name in the open folder. "" is the folder itself.
fn ProductFolder.has(self, name: Str, file: io.Stat?) -> Bool {
  file is some(wanted) and @opened.stat(name) is some(found) and found.is_same_file(wanted)
}
