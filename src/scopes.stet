// How much a run is asked about, and so which paths it judges.
import io
import ./rules { Rule }
import ./tree { Tree }

pub type Scope =
  | folder
  | tree
  | lock(path: Text)  // just one of the tree's locks

// Whether locks are known by their paths in a tree, whose subfolders may come and go.
pub fn Scope.is_in_tree(self) -> Bool { self is not :folder }

pub spec fn Scope.covers(self, path: Str) -> Bool {
  if self is :lock(only) { path == only }
}

pub spec fn Scope.reaches(self, place: Str) -> Bool {
  if self is :lock(path) { place == tree.place_of(path) }
}

// The paths to judge. Fails if `top` itself can't be listed.
pub fn Scope.find_locks(self, top: io.Folder, all_rules: [Rule]) -> Tree {
  match self {
    :folder => Tree { locks: Map.of_pairs([("", tree.names_in(top))]) }
    :tree => tree.search(top, all_rules)
    :lock(path) => tree.go_to(top, path, all_rules)
  }
}

// The paths to judge in just `folder`, which is at `place`.
pub fn Scope.locks_in(self, folder: io.Folder, place: Str, all_rules: [Rule]) -> List<Text> {
  match self {
    :folder => tree.names_in(folder)
    :tree => tree.locks_in(folder, place, all_rules)
    :lock(path) => [path]
  }
}
