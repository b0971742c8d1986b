fn matches(source: Str, name: Str) -> Bool {
  (Pattern.read(source) else panic("refused")).matches(name)
}

test "a pattern matches a whole name, in its own case, and a leading dot isn't special" {
  for name in ["a.part", ".a.part", ".part", "a\n.part"] { expect matches("*.part", name) }
  for name in ["a.PART", "a.part.fits", "part"] { expect not matches("*.part", name) }
  expect matches("?a", ".a") and matches("[.]a", ".a")
}

test "? and a set each match one character" {
  for name in ["obs1", "obsé", "obs" + system.decode_file_name([0xff])] {
    expect matches("obs?", name) and matches("obs[!a-z]", name)
  }

  expect not matches("obs?", "obs") and not matches("obs?", "obs12")
  expect matches("f[0-9]", "f7") and not matches("f[0-9]", "fa")
}

test "other tools' syntax is plain text" {
  for name in ["!a", "#a", `{a,b}`, "+(a|b)", "a ", "a]", "x".repeat(2000)] {
    expect matches(name, name) and not matches(name, "a")
  }

  expect matches(`\[a`, "[a") and matches("[[]a", "[a") and matches("[]]", "]")
}

test "a pattern that's empty, can't be parsed or has a slash is refused" {
  for source in ["", "a/b", "/", "*.tmp/", "[/]", `a\`, "x[[:nope:]]", "*.[ab", "[]", "[!]"] {
    expect Pattern.read(source) is none
  }
}

test "a pattern that's accepted can be tried on any name" (source: Text, name: Text) {
  if Pattern.read(source) is some(pattern) { _ = pattern.matches(name) }
}
