import ./helpers { at, rules_of }

test "a path takes its role from the folders above it" {
  rules = rules_of("adopt app\nlocal app/cache")
  expect rules.role(at(each("app", "app/a/b"))) == :adopted(:common)
  expect rules.role(at(each("app/cache", "app/cache/a"))) == :local
  expect rules.role(at("apple")) == :unlisted
}

test "a variant adopts its path only on the machines that it matches" {
  rules =
    rules_of("variant a work host=desk\nvariant b mac os=macos\nadopt c\nvariant c mac os=macos")
  expect rules.role(at("a")) == :adopted(:variant("work"))
  expect rules.role(at("b")) == :unlisted
  expect rules.role(at("c")) == :adopted(:common)
}

test "the variant of the nearest path wins" {
  rules =
    rules_of("variant app/theme dark os=linux\nvariant app work host=desk os=linux\nadopt app/b")
  expect rules.role(at("app/theme/a")) == :adopted(:variant("dark"))
  expect rules.role(at("app/b")) == :adopted(:variant("work"))
}

test "a local mark or another layer keeps the folders above it from being linked whole" {
  rules = rules_of("adopt app\n{each("local app/a/b", "variant app/a/b work host=desk")}")
  expect not rules.allows_whole(at(each("app", "app/a")), :common)
  expect rules.allows_whole(at("app/c"), :common)
}

test "a path that's adopted is cleared only for its own layer" {
  rules = rules_of("adopt a\nadopt b\nvariant b work host=desk")
  is_folder = each(true, false)
  expect rules.clear(at("a"), :common, is_folder) is not none
  expect rules.clear(at("a"), :variant("work"), is_folder) is none
  expect rules.clear(at("b/c"), :variant("work"), is_folder) is not none
  expect rules.clear(at("b/c"), each(Layer.common, :variant("home")), is_folder) is none
}

test "another machine's variants neither tie nor split a folder" {
  rules = rules_of("adopt app\nvariant app/a one host=laptop\nvariant app/a two os=macos")
  expect rules.allows_whole(at("app"), :common)
}
