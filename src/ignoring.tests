test "a path takes its own name and what's below it, whatever slashes it ends with" {
  ignored = Ignored([each("/var/log", "/var/log/", "/var/log//")])
  expect ignored.has(each("/var/log", "/var/log/", "/var/log/app/today"))
  expect not ignored.has(each("/var", "/var/", "/var/logs", "var/log", "/a/var/log"))
}

test "the root takes just the names that begin with a slash" {
  ignored = Ignored([each("/", "//")])
  expect ignored.has(each("/", "/a", "//a"))
  expect not ignored.has(each("", "a", "a/b", "pipe, read end"))
}

test "nothing is resolved, and there are no wildcards" {
  expect not Ignored(["/a/*", "/a/./b", "/a//b", "/A/b"]).has("/a/b")
  expect not Ignored(["a"]).has("./a")
  expect Ignored(["/a"]).has("/a/../b") and Ignored(["*"]).has("*")
}

table Piece | text: Str {
  slash     | "/"
  letter    | "a"
  accented  | "é"
}

type Spelling = List<Piece> where it.size <= 5

fn spelled(pieces: Spelling) -> Text { pieces.map(piece => piece.text).join("") }

test "a name is ignored just if one of the paths takes it" (paths: List<Spelling>, file: Spelling) {
  (given, name) = (paths.map(path => spelled(path)).filter(path => path != ""), spelled(file))
  expect Ignored(given).has(name) == given.any(path => {
    var bare = path[..]
    while bare.ends_with("/") { bare = bare[..bare.size - 1] }
    name.starts_with("{bare}/") or (name == bare and bare != "")
  })
}
