import system

test "a name that isn't UTF-8 is kept whole in its copy's name" {
  name = system.decode_file_name(concat([List.filled(70, u8(0xe0)), ".conf"]))
  expect beside(name, 1) == "{name}.new"
}

test "a copy's name keeps as many characters as fit in 255 bytes on the disk" {
  character = each<List<u8>>(['a'], copy "é".bytes, copy "語".bytes, copy "🙂".bytes, [0xe0])
  (attempt, suffix) = each((1, ".new"), (2, ".new.2"), (10, ".new.10"))
  for count in 1..=255 / character.size {
    name = system.decode_file_name(character).repeat(count)
    kept =
      system.decode_file_name(character).repeat(min(count, (255 - suffix.size) / character.size))
    expect beside("etc/{name}", attempt) == "etc/{kept}{suffix}"
  }
}
