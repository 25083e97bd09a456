// These tests run the real main on a simulated machine. They cover `check`, `order` and bad input.
// Those in commands/ cover the rest by subject, and share the helpers that come first here.
import server/scenarios { CommandResult, read_file_bytes, run_command, write_file }

const drive_layout: Str = embed "../examples/drive.layout"

// Its checks were calculated by another program.
pub const drive: [u8] = embed "../examples/drive.bin"

pub fn with_tool(scene: fn()) {
  scenarios.run(main, autostart: false, () => {
    write_file("layout", drive_layout)
    write_file("original", drive)
    scene()
  })
}

// Returns the example block with the bytes at some offsets replaced.
pub fn edited(edits: [(Int, u8)]) -> List<u8> {
  var block = copy drive
  for (offset, byte) in edits { block[offset] = byte }
  block
}

// The block after its first counter of hours goes up by one, before and after a repair.
pub fn more_hours() -> List<u8> { edited([(0x18, 0x79)]) }

pub fn more_hours_repaired() -> List<u8> {
  var block = edited([(0x18, 0x79), (0x20, 0x0c), (0x26, 0xfa), (0x27, 0xbf)])
  block.copy_items(0x10, 0x28, 0x18)
  block[..4].copy_from([0x73, 0x57, 0xcf, 0xdb])
  block
}

pub fn stopped(exit_code: u8, message: Str) -> CommandResult {
  CommandResult { exit_code, stderr: "reseal: {message}\n" }
}

// Expects a repair of this block to stop with this message, and to save nothing.
pub fn expect_refusal(block: [u8], options: Str, exit_code: u8, message: Str) {
  write_file("block", block)
  for destination in ["", "-o out"] {
    expect run_command("repair layout block {options} {destination}") == stopped(exit_code, message)
    expect read_file_bytes("block") == copy block and read_file_bytes("out") is none
  }
}

test "check lists each wrong field" with scenarios {
  with_tool(() => {
    expect run_command("check layout original")
      == CommandResult { stdout: "Wrong fields: 0 of 6.\n" }

    write_file("block", edited([(0x18, 0x79)]))
    expected = """
      seal at 0x00..0x04 = crc32 of 0x00..0x40
        0x00: has 1b 92 1c 17, but its inputs give 5c 00 58 b8
      hours_total at 0x20..0x24 = total of hours
        0x20: has 0b 02 00 00, but its inputs give 0c 02 00 00
      bank_crc at 0x26..0x28 = crc16-modbus of 0x10..0x26
        0x26: has fb c9, but its inputs give fb 08
      backup at 0x28..0x40 = mirror of bank
        0x30: has 78, but its inputs give 79
      Wrong fields: 4 of 6.

      """
    expect run_command("check layout block") == CommandResult { exit_code: 1, stdout: expected }
  })
}

test "check gives each method's bytes, in the layout's byte order or the field's" with scenarios {
  with_tool(() => {
    write_file(
      "layout",
      """
        size 19
        endian big
        digits at 0..9
        net at 9+2 = internet of digits
        own at 11+2 = crc of digits with poly=0x1021 init=0xffff
        neg at 13+1 = sum of digits with negate
        pairs at 14+3 = total of 0..8 with item=2 endian=little
        flip at 17+2 = mirror of 0+2 with invert
        """,
    )
    write_file("block", "123456789xxxx#xxxxx")
    expected = """
      net at 0x09..0x0b = internet of digits
        0x09: has 78 78, but its inputs give f6 2a
      own at 0x0b..0x0d = crc of digits
        0x0b: has 78 78, but its inputs give 29 b1
      pairs at 0x0e..0x11 = total of 0..8
        0x0e: has 78 78 78, but its inputs give d0 d4 00
      flip at 0x11..0x13 = mirror of 0+2
        0x11: has 78 78, but its inputs give ce cd
      Wrong fields: 4 of 5.

      """
    expect run_command("check layout block") == CommandResult { exit_code: 1, stdout: expected }
  })
}

test "order lists the fields after those that they cover" with scenarios {
  with_tool(() => {
    write_file("nested", "outer at 0+1 = sum of 1..4\ninner at 3+1 = xor of 1..3")
    expected = "inner at 0x03..0x04 = xor of 1..3\nouter at 0x00..0x01 = sum of 1..4\n"
    expect run_command("order nested") == CommandResult { stdout: expected }
  })
}

test "a circular dependency is displayed" with scenarios {
  with_tool(() => {
    write_file("ring", "a at 0+1 = sum of 1..2\nb at 1+1 = mirror of c\nc at 2+1 = xor of 8+1, 0+1")
    expect run_command("order ring") == stopped(2, """
      ring: circular dependency:
        a covers 0x01..0x02, which overlaps b at 0x01..0x02
        b covers 0x02..0x03, which overlaps c at 0x02..0x03
        c covers 0x00..0x01, which overlaps a at 0x00..0x01
      """)

    write_file("own", "crc at 0+4 = crc32 of 0..64")
    expect run_command("check own original") == stopped(2, """
      own: circular dependency:
        crc covers 0x00..0x40, which overlaps crc at 0x00..0x04
      If crc treats its own bytes as zero, give it the option self=zero.
      """)
  })
}

test "a bad layout or block is named, with the reason" with scenarios {
  with_tool(() => {
    expect run_command("order x") == stopped(2, "x: no such file or folder")
    expect run_command("check layout x") == stopped(2, "x: no such file or folder")

    write_file("x", "\n")
    expect run_command("order x") == stopped(2, "x: it declares no derived field")
    expect run_command("check layout x")
      == stopped(2, "x: it has 1 byte, but the layout's size is 64")

    write_file("x", "a at 64+1 = sum of b")
    expect run_command("order x") == stopped(2, "x: line 1: nothing is named 'b'")

    write_file("x", "a at 64+1 = sum of 0+1")
    expect run_command("check x original")
      == stopped(2, "original: it has 64 bytes, but a needs 65")

    write_file("x", "a at 1+2 = sum of 0+1\nb at 2+1 = sum of 0+1")
    expect run_command("order x") == stopped(2, """
      x: two fields would write the same bytes:
      a at 0x01..0x03 = sum of 0+1
      b at 0x02..0x03 = sum of 0+1
      """)
  })
}

test "a block that ends before a named range does is refused" with scenarios {
  with_tool(() => {
    write_file("layout", "c at 0+1 = xor of 1..3 with init=0x40\ndata at 3..64\n")
    write_file("block", "Cab")
    expect run_command("check layout block")
      == stopped(2, "block: it has 3 bytes, but data needs 64")

    write_file(
      "layout",
      "c at 0+1 = xor of 1..3 with init=0x40\nname at 3..6\nkeys at 6..10\nspare at 8+2\n",
    )
    write_file("old", "Cabxy")
    expect_refusal("Cacxy", "--original old", 2, "block: it has 5 bytes, but keys needs 10")

    write_file("old", "Cabxyz1234")
    expect_refusal("Cacxy", "--original old", 2, "block: its size is 5, but the original's is 10")

    write_file("block", "Cacxyz1234")
    expect run_command("repair layout block --original old -o new") == CommandResult {
      stdout: """
        c at 0x00..0x01 = xor of 1..3
          0x00: 43 -> 42
          because 0x02 was edited
        Changed fields: 1 of 1.

        """,
    }
  })
}
