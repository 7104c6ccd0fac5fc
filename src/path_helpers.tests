// What the tests of safe paths and of collisions share.

import unicode
import ./layout { check_paths }
import ./problem { FileOrigin }

pub fn check_all(paths: [Str]) {
  check_paths(paths.map(path => FileOrigin { path, feature: "base" }))
}

pub fn invisible_chars() -> List<Char> {
  List
    .filled_by(0xe1000, code => code)
    .filter_map(code => Char.of(u32(code)))
    .filter(char => is_skipped_by_hfs(char) or unicode.is_default_ignorable(char))
}

fn is_skipped_by_hfs(char: Char) -> Bool {
  Int(char) is 0x200c..=0x200f | 0x202a..=0x202e | 0x206a..=0x206f | 0xfeff
}
