// Tables and their empty records, in layouts without `[used]`.
import server/scenarios { CommandResult, read_file_bytes, run_command, write_file }
import ../main { expect_refusal, stopped, with_tool }

const pages_with_sums = "page at 0+4 times 2\nsums[].sum at 0+1 = sum of page[]\n"

test "each record's derived part is a field, which is shown by the block's addresses"
    with scenarios {
  with_tool(() => {
    write_file(
      "layout",
      """
        index at 0x30+4 = crc32 of slot[*].crc, slot[2]
        slot[].crc at 6+2 = crc16-modbus of 0..4, slot[].count, serial
        slot[].count at 4+2
        slot at 0x08+8 times 3 with stride=12
        serial at 0+8
        """,
    )
    expect run_command("order layout") == CommandResult {
      stdout: """
        slot[0].crc at 0x0e..0x10 = crc16-modbus of 0x08..0x0c, slot[0].count, serial
        slot[1].crc at 0x1a..0x1c = crc16-modbus of 0x14..0x18, slot[1].count, serial
        slot[2].crc at 0x26..0x28 = crc16-modbus of 0x20..0x24, slot[2].count, serial
        index at 0x30..0x34 = crc32 of slot[*].crc, slot[2]

        """,
    }
  })
}

test "a range outside its record, or a block that ends inside a table, is refused" with scenarios {
  with_tool(() => {
    write_file("x", "slot at 0+4 times 2 with stride=8\nslot[].check at 3+1 = sum of 0..3, 4..6\n")
    expect run_command("order x")
      == stopped(2, "x: line 2: 0x04..0x06 isn't inside a record of slot, which is 0x00..0x04")

    write_file("layout", "slot at 0+4 times 2\nslot[].check at 0+1 = sum of 1+1")
    expect_refusal("1234567", "", 2, "block: it has 7 bytes, but slot needs 8")
    expect run_command("check layout block")
      == stopped(2, "block: it has 7 bytes, but slot needs 8")
  })
}

test "one table backs up another, record by record" with scenarios {
  with_tool(() => {
    write_file(
      "layout",
      """
        slot at 0+4 times 3 with stride=5
        slot[].count at 2+1
        slot[].check at 3+1 = xor of 0..3
        spare at 15+4 times 3
        spare[].copy at 0+4 = mirror of slot[]
        all at 27+1 = xor of slot[*].count
        """,
    )
    write_file("old", "ab12|cd25|ef47|ab12cd25ef477")
    write_file("block", "ab12|cd85|ef47|ab12cd25ef477")
    expect run_command("repair layout block --original old -n") == CommandResult {
      stdout: """
        slot[1].check at 0x08..0x09 = xor of 0x05..0x08
          0x08: 35 -> 3f
          because 0x07 was edited
        spare[1].copy at 0x13..0x17 = mirror of slot[1]
          0x13: 63 64 32 35 -> 63 64 38 3f
          because 0x07 was edited, slot[1].check was recalculated
        all at 0x1b..0x1c = xor of slot[*].count
          0x1b: 37 -> 3d
          because 0x07 was edited
        Fields that would change: 3 of 7.

        """,
    }

    expect_refusal("ab12|cd85|ef47|ab12cd95ef477", "--original old", 1, """
      block: both copies of a mirror were edited differently:
      spare[1].copy at 0x13..0x17 = mirror of slot[1]
        source 0x05: 63 64 38 35 (was 63 64 32 35)
        copy   0x13: 63 64 39 35 (was 63 64 32 35)
      Make them agree, or keep the sources with --trust-sources in place of --original.
      """)
  })
}

test "check passes an empty record, whatever the gap after it has" with scenarios {
  with_tool(() => {
    write_file(
      "layout",
      """
        slot at 0+4 times 4 with blank=0x2e stride=5
        slot[].check at 3+1 = xor of 0..3 with init=1
        """,
    )
    write_file("block", "ab13|....|...x|....|")
    expected = """
      slot[2].check at 0x0d..0x0e = xor of 0x0a..0x0d
        0x0d: has 78, but its inputs give 2f
      Wrong fields: 1 of 4.

      """
    expect run_command("check layout block") == CommandResult { exit_code: 1, stdout: expected }
  })
}

test "an empty record's fields still count for a cycle" with scenarios {
  with_tool(() => {
    write_file(
      "layout",
      """
        head at 0+1 = sum of slot[1]
        slot at 1+4 times 3 with blank=0x2e
        slot[].check at 3+1 = sum of 0..3, head
        """,
    )
    write_file("block", "x............")
    expect run_command("check layout block") == stopped(2, """
      layout: circular dependency:
        head covers 0x05..0x09, which overlaps slot[1].check at 0x08..0x09
        slot[1].check covers 0x00..0x01, which overlaps head at 0x00..0x01
      """)
  })
}

test "one edit deletes a record and adds another" with scenarios {
  with_tool(() => {
    write_file(
      "layout",
      """
        slot at 0+6 times 4 with blank=0x2e
        slot[].a at 2+1 = xor of 0..2 with init=0x40
        slot[].b at 5+1 = xor of 3..5 with init=0x40
        all at 24+1 = xor of slot[*].a with init=0x40
        """,
    )
    write_file("old", "abCcdGefCghO............@")
    write_file("block", "abCcdG......pr..........@")
    changes = """
      slot[2].a at 0x0e..0x0f = xor of 0x0c..0x0e
        0x0e: 2e -> 42
        because 0x0c..0x0e was edited
      slot[2].b at 0x11..0x12 = xor of 0x0f..0x11
        0x11: 2e -> 40
        because slot[2] is no longer empty
      all at 0x18..0x19 = xor of slot[*].a
        0x18: 40 -> 41
        because slot[1].a was edited, slot[2].a was recalculated

      """
    for report in ["{changes}Changed fields: 3 of 9.\n", "Changed fields: 0 of 9.\n"] {
      expect run_command("repair layout block --original old") == CommandResult { stdout: report }
      expect read_file_bytes("block") == copy "abCcdG......prB..@......A".bytes
      expect run_command("check layout block")
        == CommandResult { stdout: "Wrong fields: 0 of 9.\n" }
    }
  })
}

test "a record of nothing but a check is empty once that comes out blank" with scenarios {
  with_tool(() => {
    write_file("layout", pages_with_sums + "sums at 8+1 times 2 with blank=0xff")
    write_file("block", [0xff, 0, 0, 0, 1, 1, 1, 1, 0, 0])
    expect run_command("repair layout block").exit_code == 0
    expect read_file_bytes("block") == [0xff, 0, 0, 0, 1, 1, 1, 1, 0xff, 4]

    write_file("block", [0xff, 0, 0, 9, 1, 1, 1, 1, 0xff, 4])
    expect run_command("check layout block").exit_code == 0
  })
}

test "each of the README's ways keeps such a page guarded" with scenarios {
  with_tool(() => {
    write_file(
      "layout",
      pages_with_sums + each(
        "sums at 8+1 times 2",
        "sums at 8+2 times 2 with blank=0xff",
        "sums at 8+1 times 2 with blank=0xff\nall at 10+4 = crc32 of page",
      ),
    )
    write_file("block", [0xff, 0, 0, 0, 1, 1, 1, 1, 0, 0, 0, 0, 0, 0])
    expect run_command("repair layout block").exit_code == 0

    var block = read_file_bytes("block") else panic("the block was saved")
    expect block[8] == 0xff
    block[3] = 9
    write_file("block", block)
    expect run_command("check layout block").exit_code == 1
  })
}
