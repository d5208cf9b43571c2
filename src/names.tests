import system

test "a name that isn't UTF-8 is kept whole in its copy's name" {
  name = system.decode_file_name(concat([List.filled(70, u8(0xe0)), ".conf"]))
  expect beside(name, 1) == "{name}.new"
}
