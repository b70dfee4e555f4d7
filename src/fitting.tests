// `files` has spaces between its paths.
fn fitted(path: Str, files: Str) -> Text {
  Files(files.words().map(file => "{file}")).fit(path) else "none"
}

test fitted {
  "/home/me/src/cart.js", "src/cart.js"                => "src/cart.js"
  `C:\me\src\cart.js`, "src/cart.js"                   => "src/cart.js"
  "cart.js", "src/cart.js"                             => "src/cart.js"
  "./src//cart.js", "shop/src/cart.js"                 => "shop/src/cart.js"
  "src/mycart.js", "cart.js"                           => "none"
  "cart.js", "src/mycart.js"                           => "none"
  "lib/cart.js", "src/cart.js"                         => "none"
  "", "src/cart.js"                                    => "none"
  "cart.js", "src/cart.js cart.js"                     => "cart.js"
  "/me/src/cart.js", "cart.js src/cart.js"             => "src/cart.js"
  "src/cart.js", "cart.js shop/src/cart.js"            => "shop/src/cart.js"
  "src/cart.js", "cart.js a/src/cart.js b/src/cart.js" => "none"
}

type Name = a | b | ab
type Names = List<Name> where 1 <= it.size <= 3

fn joined(names: [Name], slash: Str) -> Text { names.map(each => each.name).join(slash) }

test "a path fits the file that a search of them all finds" (
  path: Names,
  listed: List<Names>,
  is_from_windows: Bool,
) {
  files = Set.of(listed).keys()
  fitting = files.filter(file => {
    path.last_items(file.size) == file or file.last_items(path.size) == path
  })

  most = fitting.map(file => min(file.size, path.size)).max()
  best = fitting.filter(file => {
    if files.has(path) { file == path } else { min(file.size, path.size) == most }
  })

  expect fitted(
    joined(path, if is_from_windows { `\` } else { "/" }),
    files.map(file => joined(file, "/")).join(" "),
  ) == if best is [only] { joined(only, "/") } else { "none" }
}
