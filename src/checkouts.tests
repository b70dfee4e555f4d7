import ./samples { listed }

fn report_with(files: [Str]) -> Report { files.map(file => listed("a", file: file)) }

// Takes and returns paths with spaces between them.
fn adopted(main_files: Str, your_files: Str) -> Text {
  var main: List<Report> = [report_with(main_files.words().list())]
  adopt_paths(edit main, [report_with(your_files.words().list())])
  main[0].map(listing => listing.place.file).join(" ")
}

test adopted {
  "/ci/1/a.js", `C:\me\a.js`                           => `C:\me\a.js`
  "/ci/1/a.js", "/ci/1/b.js"                           => "/ci/1/a.js"
  "cart/a.js", "tax/a.js"                              => "cart/a.js"
  "/ci/x/a.js /ci/y/a.js", `C:\y\a.js C:\x\a.js`       => `C:\x\a.js C:\y\a.js`
  "/ci/a.js /ci/x/a.js", "/me/x/a.js /me/a.js"         => "/me/a.js /me/x/a.js"
  "/ci/x/a.js /ci/y/a.js", "/me/y/a.js"                => "/ci/x/a.js /me/y/a.js"
  "/ci/x/a.js /ci/y/a.js", "/me/y/a.js /me/z/a.js"     => "/ci/x/a.js /me/y/a.js"
  "/ci/x/a.js /ci/y/a.js", "/ci/y/a.js /ci/z/a.js"     => "/ci/x/a.js /ci/y/a.js"
  "/ci/a.js /ci/b.js", "/me/a.js /me/b.js /me/x/a.js"  => "/me/a.js /me/b.js"
  "/1/a.js /1/b.js /2/c.js", "/1/a.js /2/b.js /3/c.js" => "/1/a.js /2/b.js /3/c.js"
}

type Folder = ci | me | cart
type Folders = List<Folder> where it.size <= 4

fn paths_in(folders: [Folders]) -> List<Text> {
  Set.of(folders.map(names => names.map(folder => "/{folder.name}").join("") + "/a.js")).keys()
}

test "two files never become one, and a path that both builds have is kept" (
  main_folders: List<Folders>,
  your_folders: List<Folders>,
) {
  main = paths_in(main_folders)
  yours = paths_in(your_folders)
  paths = adopted(main.join(" "), yours.join(" ")).words().map(path => "{path}")
  expect Set.of(paths).size == main.size
  for at, path in main {
    if yours.has(path) { expect paths[at] == path }
  }
}
