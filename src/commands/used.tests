// `[used]`: first the everyday cases, and then half-erased records.
import server/scenarios { CommandResult, read_file_bytes, run_command, write_file }
import ../main { expect_refusal, stopped, with_tool }

const counted_slots = "slot at 0+4 times 4 with blank=0x2e\nslot[].count at 2+1\n"

fn unsettled(record: Str) -> Text {
  """
    block: the repair can't settle whether the record at {record} is empty:
    its data is blank, and its derived parts depend on which records are in use.
    Erase all of it, or write data into it.
    """
}

test "[used] leaves out the empty records, and [*] doesn't" with scenarios {
  with_tool(() => {
    write_file(
      "layout",
      counted_slots
        + "used at 16+1 = total of slot[used].count\nevery at 17+1 = total of slot[*].count",
    )
    write_file("block", "ab1c....de2f....cc")
    expected = """
      every at 0x11..0x12 = total of slot[*].count
        0x11: has 63, but its inputs give bf
      Wrong fields: 1 of 2.

      """
    expect run_command("check layout block") == CommandResult { exit_code: 1, stdout: expected }
  })
}

test "erasing a record takes its count out of the total" with scenarios {
  with_tool(() => {
    write_file("layout", counted_slots + "all at 16+1 = total of slot[used].count")
    write_file("old", "ab1cde2f........c")
    write_file("block", "ab1c............c")
    expect run_command("repair layout block --original old -n") == CommandResult {
      stdout: """
        all at 0x10..0x11 = total of slot[used].count
          0x10: 63 -> 31
          because 0x06 was edited
        Fields that would change: 1 of 1.

        """,
    }
  })
}

test "a record whose data alone is erased gets a valid check, and is counted" with scenarios {
  with_tool(() => {
    write_file(
      "layout",
      counted_slots + """
        slot[].check at 3+1 = xor of 0..3 with init=1
        all at 16+1 = total of slot[used].count
        """,
    )
    write_file("old", "ab13cd24........c")
    write_file("block", "ab13...4........c")
    expect run_command("repair layout block --original old").exit_code == 0
    expect read_file_bytes("block") == copy "ab13.../........_".bytes
  })
}

test "a record that's added is in use, with its recalculated check" with scenarios {
  with_tool(() => {
    write_file(
      "layout",
      counted_slots + """
        slot[].check at 3+1 = xor of 0..3
        index at 16+1 = xor of slot[used].check with init=0x40
        """,
    )
    write_file("old", "ab12....cd25....G")
    write_file("block", "ab12ef4.cd25....G")
    expect run_command("repair layout block --original old") == CommandResult {
      stdout: """
        slot[1].check at 0x07..0x08 = xor of 0x04..0x07
          0x07: 2e -> 37
          because 0x04..0x07 was edited
        index at 0x10..0x11 = xor of slot[used].check
          0x10: 47 -> 70
          because slot[1].check was recalculated
        Changed fields: 2 of 5.

        """,
    }

    expect run_command("check layout block") == CommandResult { stdout: "Wrong fields: 0 of 5.\n" }
  })
}

test "[used] can stand beside other inputs, which read an empty record as it is" with scenarios {
  with_tool(() => {
    write_file(
      "layout",
      """
        serial at 0+2
        slot at 2+3 times 4 with stride=4 blank=0x2e
        seal at 17+4 = crc32 of serial, slot[used], slot[0]
        """,
    )
    write_file("block", "SN...|abc|...|defxxxx")
    expected = """
      seal at 0x11..0x15 = crc32 of serial, slot[used], slot[0]
        0x11: has 78 78 78 78, but its inputs give 24 2b d8 50
      Wrong fields: 1 of 1.

      """
    expect run_command("check layout block") == CommandResult { exit_code: 1, stdout: expected }
  })
}

test "[used] gives no bytes if every record is empty" with scenarios {
  with_tool(() => {
    write_file(
      "layout",
      counted_slots + """
        all at 16+2 = total of slot[used].count
        seal at 18+2 = crc16-modbus of slot[used]
        low at 20+1 = sum of slot[used] with init=0x41
        """,
    )
    write_file("block", "................xxxxA")
    expected = """
      all at 0x10..0x12 = total of slot[used].count
        0x10: has 78 78, but its inputs give 00 00
      seal at 0x12..0x14 = crc16-modbus of slot[used]
        0x12: has 78 78, but its inputs give ff ff
      Wrong fields: 2 of 3.

      """
    expect run_command("check layout block") == CommandResult { exit_code: 1, stdout: expected }
  })
}

test "[used] is refused for a table without blank, and in a mirror" with scenarios {
  with_tool(() => {
    write_file(
      "x",
      "slot at 0+4 times 4\nslot[].count at 2+1\nall at 16+1 = total of slot[used].count\n",
    )
    expect run_command("order x")
      == stopped(2, "x: line 3: slot can't have [used], since it has no blank")

    write_file("x", "slot at 0+4 times 1 with blank=0x2e\nspare at 4+4 = mirror of slot[used]\n")
    expect run_command("order x") == stopped(2, "x: line 2: a mirror can't have [used]")
  })
}

test "a check may cover the total of its table, and stops the repair only if it's in doubt"
    with scenarios {
  with_tool(() => {
    write_file(
      "layout",
      counted_slots + """
        all at 16+1 = sum of slot[used].count
        slot[].check at 3+1 = sum of all
        """,
    )
    write_file("block", "ab1?...?........?")
    expect run_command("repair layout block").exit_code == 0
    expect read_file_bytes("block") == copy "ab1_..._........_".bytes

    // If the record is counted, its check is blank. If it isn't, its check is 0.
    expect_refusal(".......?........?", "", 1, unsettled("0x04..0x08"))
  })
}

test "a half-erased record is named, if it leaves in doubt whether a total fits" with scenarios {
  with_tool(() => {
    write_file(
      "layout",
      """
        slot         at 2+4 times 2 with blank=0xff
        slot[].count at 0+2
        slot[].check at 3+1 = xor of 0..3, all
        all          at 0+2 = total of slot[used].count with item=2
        """,
    )
    write_file("old", [2, 1, 1, 1, 0, 3, 1, 0, 0, 2])
    options = each("--original old", "--trust-sources", "")
    expect_refusal([2, 1, 1, 1, 0, 3, 0xff, 0xff, 0xff, 2], options, 1, unsettled("0x06..0x0a"))
  })
}

test "two tables' checks may cover each other's totals, and leave them in doubt" with scenarios {
  with_tool(() => {
    write_file(
      "layout",
      """
        a at 2+3 times 2 with blank=0x7e
        a[].count at 0+1
        a[].check at 2+1 = xor of 0..2, all_b
        b at 8+3 times 2 with blank=0x7e
        b[].count at 0+1
        b[].check at 2+1 = xor of 0..2, all_a
        all_a at 0+1 = total of a[used].count with signed
        all_b at 1+1 = total of b[used].count with signed
        """,
    )
    expect_refusal("xx~ac~~c~bc~~c", "", 1, unsettled("0x05..0x08"))
  })
}

test "a total doesn't fit, unless a half-erased record's check depends on [used]" with scenarios {
  with_tool(() => {
    unchecked = """
      slot at 1+3 times 3 with blank=0x7e
      slot[].count at 0+1
      all at 0+1 = total of slot[used].count with signed

      """
    write_file("layout", unchecked + "slot[].check at 2+1 = xor of 0..2")
    expect_refusal("x?ac?bc~~c", "", 1, "block: all: the total 252 doesn't fit in 1 byte")

    write_file("layout", unchecked + "slot[].check at 2+1 = xor of 0..2, all")
    expect_refusal("x?ac?bc?cc", "", 1, "block: all: the total 189 doesn't fit in 1 byte")
    expect_refusal("x?ac?bc~~c", "", 1, unsettled("0x07..0x0a"))

    write_file("block", "x?a ?bc~~~")
    expect run_command("repair layout block -n") == CommandResult {
      stdout: """
        all at 0x00..0x01 = total of slot[used].count
          0x00: 78 -> 7e
          because it didn't match its inputs
        slot[1].check at 0x06..0x07 = xor of 0x04..0x06, all
          0x06: 63 -> 23
          because all was recalculated
        Fields that would change: 2 of 4.

        """,
    }
  })
}

test "check counts a half-erased record as it stands" with scenarios {
  with_tool(() => {
    write_file(
      "layout",
      """
        slot at 1+3 times 3 with blank=0x7e
        slot[].count at 0+1
        slot[].check at 2+1 = xor of 0..2, all
        all at 0+1 = total of slot[used].count with signed
        """,
    )
    write_file("block", "x?a&?b%~~c")
    expected = """
      all at 0x00..0x01 = total of slot[used].count
        the total 252 doesn't fit in 1 byte
      slot[2].check at 0x09..0x0a = xor of 0x07..0x09, all
        0x09: has 63, but its inputs give 78
      Wrong fields: 2 of 4.

      """
    expect run_command("check layout block") == CommandResult { exit_code: 1, stdout: expected }
  })
}
