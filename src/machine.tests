fn desk() -> Machine { Machine { host: "desk", os: "linux", arch: "x86_64" } }

fn variant(name: Str, conditions: Conditions) -> Variant { Variant { name, conditions, line: 1 } }

test "the variant with the most conditions wins, in either order" {
  linux = variant("linux", Conditions { os: "linux" })
  work = variant("work", Conditions { host: "desk", os: "linux" })
  expect choose([linux, work], desk()) == :winner(work)
  expect choose([work, linux], desk()) == :winner(work)
}

test "a variant has to match in every condition" {
  mac = variant("mac", Conditions { host: "desk", os: "macos" })
  expect choose([mac], desk()) == :no_match
  expect choose([], desk()) == :no_match
}

test "only different variants in first place make a tie" {
  linux = variant("linux", Conditions { os: "linux" })
  work = variant("work", Conditions { host: "desk" })
  both = variant("both", Conditions { host: "desk", os: "linux" })
  expect choose([linux, work], desk()) == :tie(linux, work)
  expect choose([linux, work, both], desk()) == :winner(both)
  expect choose([work, variant("work", Conditions { arch: "x86_64" })], desk()) == :winner(work)
}
