test "a space is any gap but a form feed" {
  for byte in 0..256 {
    expect is_space(u8(byte)) == (classify(u8(byte)) is :gap and byte != 0x0C)
  }
}
