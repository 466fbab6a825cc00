// Gives both parsers a chip and a session, each cut short or with one byte changed.
import ./chip
import ./session

test "a damaged file is read or refused, and never panics" (position: u16, new_byte: u8?) {
  var input = concat([each(chip.built_in, "1s stroke:a 2ms x 30 every 4ms\n0s fill 1s\n2s end")])
  index = Int(position) % input.size
  if new_byte is some(byte) { input[index] = byte } else { input.truncate(index) }
  _ = chip.parse(input.utf8_lossy()) catch _ {}
  _ = session.parse(input.utf8_lossy()) catch _ {}
}
