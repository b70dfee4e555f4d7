// Takes apart the paths in reports, traces and diffs.

// A path may come from another system, so both kinds of slash separate folders.
pub const slashes = ascii_set("/\\")

pub fn file_name(path: Str) -> Str {
  claim result.bytes == last_name(path)

  after_slash = path.cut_last('/').1 else path
  after_slash.cut_last('\\').1 else after_slash
}

// The part of a path that's sure to be the same in another checkout. Other files may have it too.
pub fn portable_path(path: Str) -> Str {
  claim result.bytes == compared_part(path)

  if is_absolute(path) { file_name(path) } else { path }
}

pub fn is_absolute(path: Str) -> Bool { path.starts_with("/") or path.get(1) == ':' }

spec fn last_name(path: [u8]) -> [u8] {
  slash = path.find_last_where(byte => byte is '/' | '\\') else return path
  path[slash + 1..]
}

// All of a relative path, or the last name of one that starts with a slash or a drive.
pub spec fn compared_part(path: [u8]) -> [u8] {
  if path is ['/', ..] | [_, ':', ..] { last_name(path) } else { path }
}
