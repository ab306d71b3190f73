import ./helpers { at }

fn mark(text: Str) -> Mark { pattern(at(text), text) }

test "a mark covers its path and all below it, and touches the folders above" {
  cache = mark(".config/app/cache")
  expect cache.covers(at(each(".config/app/cache", ".config/app/cache/a/b")))
  above = at(each(".config", ".config/app"))
  expect cache.touches(above) and not cache.covers(above)
  expect not cache.touches(at(each(".config/apple", ".config/app/cache2", ".vim")))
}

test "a wildcard stays within one name, and matches hidden ones" {
  tokens = mark("app/*.token")
  expect tokens.covers(at(each("app/a.token", "app/.token", "app/a.token/b")))
  expect not tokens.covers(at(each("app", "app/a/b.token", "app/a.tokens")))
}

test "a question mark stands for one character" {
  expect mark("ssh/id_?sa").covers(at(each("ssh/id_rsa", "ssh/id_ésa")))
  expect not mark("ssh/id_?sa").covers(at(each("ssh/id_sa", "ssh/id_ecdsa")))
}

test "two stars stand for any number of folders" {
  tokens = mark("app/**/*.token")
  expect tokens.covers(at(each("app/a.token", "app/a/b/c.token", "app/a.token/b")))
  folder = at(each("app", "app/a/b"))
  expect tokens.touches(folder) and not tokens.covers(folder)
  expect not tokens.touches(at("other/a.token"))
  expect not mark("app/**/app").covers(at("app"))
}

test "an exact mark has no wildcards" {
  expect exactly(at("a*")).covers(at("a*")) and not exactly(at("a*")).touches(at("ab"))
}

test "a pattern that would match less than it seems to is refused" {
  expect mark(each("a/*.\{pem,key}", "a/id_[rd]sa", `a/b\ c`)) fails :unsupported_syntax
  expect mark(each("a/**", "a/**.pem", "**/a/b")) fails :misplaced_stars
  expect mark("*.pem") fails :no_folder
  expect mark("~/*.pem").covers(at("a.pem"))
}
