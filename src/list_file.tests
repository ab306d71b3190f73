import ./helpers { at }

test "each kind of line is read, among comments and blank lines" {
  listing = parse("""
    # Shell
    adopt ~/.bashrc  # everywhere

    adopt "Library/Application Support/"
    local .config/gh/hosts.yml
    variant .gitconfig work host=Desk os=linux
    """)
  expect listing.adopted == [at(".bashrc"), at("Library/Application Support")]
  expect listing.local == [marks.exactly(at(".config/gh/hosts.yml"))]
  expect listing.variants.get(at(".gitconfig"))
    == [Variant { name: "work", conditions: Conditions { host: "desk", os: "linux" }, line: 6 }]
}

test "a release line keeps its conditions, and a byte-order mark is ignored" {
  expect parse("\u{feff}release a arch=ARM64 os=macos\nrelease b").released == [
    Release { path: at("a"), conditions: Conditions { os: "macos", arch: "arm64" } },
    Release { path: at("b"), conditions: Conditions {} },
  ]
}

test "a mistake is reported with its line" {
  line = each(
    "adopt",
    "adopt a b",
    "adopt ../a",
    "adopt 'a",
    "adapt a",
    "local *.pem",
    "local *.pem/",
    "variant a work",
    "variant a host=b os=linux",
    "variant a .. os=linux",
    "variant a b hots=c",
    "variant a b os=darwin",
    "variant a b host=",
    "variant a b arch",
    "variant a b arch=c arch=d",
    "variant a b os=linux os=macos",
    "variant a b host=desk.example",
    "variant a b host=c host=d",
  )
  expect parse("adopt .vim\r\n{line}\n") fails BadLine { line: 2, .. }
}

test "what has to stay local can't be adopted" {
  expect parse("adopt a/b\nlocal a") fails BadLine { line: 1, .. }
  expect parse("local a/*\nvariant a/b work os=linux") fails BadLine { line: 2, .. }
  expect parse("adopt settings/shared", at("settings")) fails BadLine { line: 1, .. }
}

test "any text is read or refused" (text: Text) {
  _ = parse(text) catch BadLine(_) { Listing {} }
}

fn expect_release_reads_back(names: [Text]) {
  path = HomePath { names }
  expect parse(release_line(path, "desk")).released
    == [Release { path, conditions: Conditions { host: "desk" } }]
}

test "a release line reads back as the path that it was written for" (first: Text, second: Text) {
  names = [first, second].filter(name => home_path.is_plain_name(name) and not name.has('\n'))
  if not names.is_empty() { expect_release_reads_back(names) }
}

test "a release line can name what a shell or the list would take for something else" {
  name = each("~", "#a", "it's", "a b", "*", "a\r", `a\`, "host=x", "\u{feff}")
  expect_release_reads_back(each([Text(name)], [Text(name), "a"], ["a", Text(name)]))
}

test "however a shell would spell a local path, its line covers that path or is refused" {
  start = each("", "./", "/home/anna/", "~/", "~anna/", "~+/", "$HOME/", `${HOME}/`, "`pwd`/")
  folder = each("app", "$APP", "a$REST", "$(name)", "`name`", "a*", "[a]pp", `{app,b}`, "x/../app")
  quote = each("", "\"")
  listing = parse("local {quote}{start}{folder}/token{quote}") catch BadLine(_) { return }
  expect listing.local.any(mark => mark.covers(at("app/token")))
}
