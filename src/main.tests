// These tests run the real main on a simulated machine.
import file_details
import server/scenarios {
  CommandResult, check_all_or_nothing, check_concurrent, main_host, read_file_bytes, run_command,
  write_file,
}

const drive_layout: Str = embed "../examples/drive.layout"

// Its checks were calculated by another program.
const drive: [u8] = embed "../examples/drive.bin"

fn with_tool(scene: fn()) {
  scenarios.run(main, autostart: false, () => {
    write_file("layout", drive_layout)
    write_file("original", drive)
    scene()
  })
}

// Returns the example block with the bytes at some offsets replaced.
fn edited(edits: [(Int, u8)]) -> List<u8> {
  var block = copy drive
  for (offset, byte) in edits { block[offset] = byte }
  block
}

fn stopped(exit_code: u8, message: Str) -> CommandResult {
  CommandResult { exit_code, stderr: "reseal: {message}\n" }
}

test "check lists each wrong field" with scenarios {
  with_tool(() => {
    expect run_command("check layout original")
      == CommandResult { stdout: "Wrong fields: 0 of 6.\n" }

    write_file("block", edited([(0x18, 0x79)]))
    expected = """
      seal at 0x00..0x04 = crc32 of 0x00..0x40
        0x00: has 1b 92 1c 17, but its inputs give 5c 00 58 b8
      hours_total at 0x20..0x24 = total of hours
        0x20: has 0b 02 00 00, but its inputs give 0c 02 00 00
      bank_crc at 0x26..0x28 = crc16-modbus of 0x10..0x26
        0x26: has fb c9, but its inputs give fb 08
      backup at 0x28..0x40 = mirror of bank
        0x30: has 78, but its inputs give 79
      Wrong fields: 4 of 6.

      """
    expect run_command("check layout block") == CommandResult { exit_code: 1, stdout: expected }
  })
}

test "order lists the fields after those that they cover" with scenarios {
  with_tool(() => {
    write_file("nested", "outer at 0+1 = sum of 1..4\ninner at 3+1 = xor of 1..3")
    expected = "inner at 0x03..0x04 = xor of 1..3\nouter at 0x00..0x01 = sum of 1..4\n"
    expect run_command("order nested") == CommandResult { stdout: expected }
  })
}

test "a circular dependency is displayed" with scenarios {
  with_tool(() => {
    write_file("ring", "a at 0+1 = sum of 1..2\nb at 1+1 = mirror of c\nc at 2+1 = xor of 8+1, 0+1")
    expect run_command("order ring") == stopped(2, """
      ring: circular dependency:
        a covers 0x01..0x02, which overlaps b at 0x01..0x02
        b covers 0x02..0x03, which overlaps c at 0x02..0x03
        c covers 0x00..0x01, which overlaps a at 0x00..0x01
      """)

    write_file("own", "crc at 0+4 = crc32 of 0..64")
    expect run_command("check own original") == stopped(2, """
      own: circular dependency:
        crc covers 0x00..0x40, which overlaps crc at 0x00..0x04
      If crc treats its own bytes as zero, give it the option self=zero.
      """)
  })
}

test "a bad layout or block is named, with the reason" with scenarios {
  with_tool(() => {
    expect run_command("order x") == stopped(2, "x: no such file or folder")
    expect run_command("check layout x") == stopped(2, "x: no such file or folder")

    write_file("x", "\n")
    expect run_command("order x") == stopped(2, "x: it declares no derived field")
    expect run_command("check layout x")
      == stopped(2, "x: it has 1 byte, but the layout's size is 64")

    write_file("x", "a at 64+1 = sum of b")
    expect run_command("order x") == stopped(2, "x: line 1: nothing is named 'b'")

    write_file("x", "a at 64+1 = sum of 0+1")
    expect run_command("check x original")
      == stopped(2, "original: it has 64 bytes, but a needs 65")

    write_file("x", "a at 1+2 = sum of 0+1\nb at 2+1 = sum of 0+1")
    expect run_command("order x") == stopped(2, """
      x: two fields would write the same bytes:
      a at 0x01..0x03 = sum of 0+1
      b at 0x02..0x03 = sum of 0+1
      """)
  })
}

// The block after its first counter of hours goes up by one, before and after a repair.
fn more_hours() -> List<u8> { edited([(0x18, 0x79)]) }

fn more_hours_repaired() -> List<u8> {
  var block = edited([(0x18, 0x79), (0x20, 0x0c), (0x26, 0xfa), (0x27, 0xbf)])
  block.copy_items(0x10, 0x28, 0x18)
  block[..4].copy_from([0x73, 0x57, 0xcf, 0xdb])
  block
}

const more_hours_explained = """
  hours_total at 0x20..0x24 = total of hours
    0x20: 0b 02 00 00 -> 0c 02 00 00
    because 0x18 was edited
  bank_crc at 0x26..0x28 = crc16-modbus of 0x10..0x26
    0x26: fb c9 -> fa bf
    because 0x18 was edited, hours_total was recalculated
  backup at 0x28..0x40 = mirror of bank
    0x30: 78 -> 79
    0x38: 0b -> 0c
    0x3e: fb c9 -> fa bf
    because 0x18 was edited, hours_total was recalculated, bank_crc was recalculated
  seal at 0x00..0x04 = crc32 of 0x00..0x40
    0x00: 1b 92 1c 17 -> 73 57 cf db
    because 0x18 was edited, hours_total was recalculated, bank_crc was recalculated, and more

  """

test "a repair explains and saves its changes, and a second run makes none" with scenarios {
  with_tool(() => {
    write_file("block", more_hours())
    for report in ["{more_hours_explained}Changed fields: 4 of 6.\n", "Changed fields: 0 of 6.\n"] {
      expect run_command("repair layout block --original original")
        == CommandResult { stdout: report }
      expect read_file_bytes("block") == more_hours_repaired()
    }
  })
}

test "a dry run and --out leave the block alone" with scenarios {
  with_tool(() => {
    write_file("block", more_hours())
    expect run_command("repair layout block --original original -n -o out")
      == CommandResult { stdout: "{more_hours_explained}Fields that would change: 4 of 6.\n" }
    expect read_file_bytes("out") is none

    expect run_command("repair layout block --trust-sources -o out").exit_code == 0
    expect read_file_bytes("out") == more_hours_repaired()
    expect read_file_bytes("block") == more_hours()
  })
}

// Expects a repair of this block to stop with this message, and to save nothing.
fn expect_refusal(block: [u8], options: Str, exit_code: u8, message: Str) {
  write_file("block", block)
  for destination in ["", "-o out"] {
    expect run_command("repair layout block {options} {destination}") == stopped(exit_code, message)
    expect read_file_bytes("block") == copy block and read_file_bytes("out") is none
  }
}

test "a conflict stops the repair, and shows both copies" with scenarios {
  with_tool(() => {
    expect_refusal(edited([(0x10, 1), (0x28, 2)]), "--original original", 1, """
      block: both copies of a mirror were edited differently:
      backup at 0x28..0x40 = mirror of bank
        source 0x10: 01 (was b8)
        copy   0x28: 02 (was b8)
      Make them agree, or keep the sources with --trust-sources in place of --original.
      """)
    expect_refusal(edited([(5, 0xfb)]), "--original original", 1, """
      block: a mirror's copy was edited, but its source wasn't:
      not_version at 0x05..0x06 = mirror of version
        source 0x04: 03 (not edited)
        copy   0x05: fb (was fc)
      A repair would undo that. Make the same edit in the source, or put the copy back.
      """)
    expect_refusal(more_hours(), "", 1, """
      block: a mirror's copies differ, and either may be the one that was edited:
      backup at 0x28..0x40 = mirror of bank
        source 0x18: 79
        copy   0x30: 78
      Give the unedited block as --original, or overwrite the copies with --trust-sources.
      """)
  })
}

test "a copy that an earlier repair changed counts as edited, and the advice works" with scenarios {
  with_tool(() => {
    var block = more_hours_repaired()
    block[0x18] = drive[0x18] + 2
    write_file("block", block)
    expect run_command("repair layout block --original original").stderr.contains("--trust-sources")
    expect run_command("repair layout block --trust-sources").exit_code == 0
    expect run_command("check layout block").exit_code == 0
  })
}

test "a wrong original, a wrong size or an overflow stops the repair" with scenarios {
  with_tool(() => {
    write_file("bad", edited([(0, 0)]))
    expect_refusal(more_hours(), "--original bad", 1, """
      bad: the original doesn't follow the layout, so one of them is wrong:
      seal at 0x00..0x04 = crc32 of 0x00..0x40
        0x00: has 00 92 1c 17, but its inputs give 1b 92 1c 17
      """)

    write_file("bad", drive[..63])
    expect_refusal(drive, "--original bad", 2, "block: its size is 64, but the original's is 63")
    expect_refusal([], "", 2, "block: it has 0 bytes, but the layout's size is 64")

    write_file("layout", "t at 0+1 = total of 1..3")
    expect_refusal([0, 200, 100], "", 1, "block: t: the total 300 doesn't fit in 1 byte")
    expect run_command("check layout block").stdout
      .contains("  the total 300 doesn't fit in 1 byte")
  })
}

test "a repair never writes over its other inputs, or makes up a block" with scenarios {
  with_tool(() => {
    write_file("block", more_hours())
    expect run_command("repair layout block --original original -o original")
      == stopped(2, "original: the result can't be saved over the original")
    expect run_command("repair layout block --trust-sources -o layout")
      == stopped(2, "layout: the result can't be saved over the layout")
    expect run_command("repair layout block --original original --trust-sources").exit_code == 2
    expect run_command("repair layout x") == stopped(2, "x: no such file or folder")
    expect run_command("repair layout x/y") == stopped(2, "x/y: no such file or folder")
    expect read_file_bytes("x") is none
  })
}

test "whatever fails, the block is the edited one or the repaired one" with scenarios {
  with_tool(() => {
    write_file("block", more_hours())
    check_all_or_nothing("repair layout block --original original {each("", "-o out")}")
  })
}

test "two commands at once act as if one ran after the other" with scenarios {
  with_tool(() => {
    write_file("block", more_hours())
    second = each("repair layout block --trust-sources", "check layout block")
    check_concurrent("repair layout block --original original", second)
  })
}

test "a repair that's saved over a block doesn't lose another that's saved there" with scenarios {
  with_tool(() => {
    write_file("block", more_hours())
    write_file("other", edited([(0x1a, 0)]))
    check_concurrent(
      "repair layout block --trust-sources {each("-o block", "")}",
      "repair layout other --trust-sources -o block",
    )
  })
}

fn write_unreadable_block() {
  write_file("secret", more_hours())
  set_mode("secret", 0)
}

test "a repair in place calls a block that can't be read a bad input" with scenarios {
  with_tool(() => {
    write_unreadable_block()
    expect run_command("repair layout secret") == stopped(2, "secret: access is denied")
  })
}

test "every command blames a bad block alike, and doesn't blame a good one" with scenarios {
  with_tool(() => {
    write_unreadable_block()
    write_file("folder/block", more_hours())
    block = each("secret", "missing", "missing/block", "folder", ".", "original/block")
    checked = run_command("check layout {block}")
    expect checked.exit_code == 2
    options = each("", "-n", "-o out")
    expect run_command("repair layout {block} {options}") == checked

    main_host().edit_disk(disk => { disk.free_bytes = 0 })
    expect run_command("repair layout folder/block --trust-sources {options}").exit_code
      == if options == "-n" { 0 } else { 3 }
  })
}

test "each record's derived part is a field, which is shown by the block's addresses"
    with scenarios {
  with_tool(() => {
    write_file(
      "layout",
      """
        index at 0x30+4 = crc32 of slot[*].crc, slot[2]
        slot[].crc at 6+2 = crc16-modbus of 0..4, slot[].count, serial
        slot[].count at 4+2
        slot at 0x08+8 times 3 with stride=12
        serial at 0+8
        """,
    )
    expect run_command("order layout") == CommandResult {
      stdout: """
        slot[0].crc at 0x0e..0x10 = crc16-modbus of 0x08..0x0c, slot[0].count, serial
        slot[1].crc at 0x1a..0x1c = crc16-modbus of 0x14..0x18, slot[1].count, serial
        slot[2].crc at 0x26..0x28 = crc16-modbus of 0x20..0x24, slot[2].count, serial
        index at 0x30..0x34 = crc32 of slot[*].crc, slot[2]

        """,
    }
  })
}

test "a range outside its record, or a block that ends inside a table, is refused" with scenarios {
  with_tool(() => {
    write_file("x", "slot at 0+4 times 2 with stride=8\nslot[].check at 3+1 = sum of 0..3, 4..6\n")
    expect run_command("order x")
      == stopped(2, "x: line 2: 0x04..0x06 isn't inside a record of slot, which is 0x00..0x04")

    write_file("layout", "slot at 0+4 times 2\nslot[].check at 0+1 = sum of 1+1")
    expect_refusal("1234567", "", 2, "block: it has 7 bytes, but slot needs 8")
    expect run_command("check layout block")
      == stopped(2, "block: it has 7 bytes, but slot needs 8")
  })
}

test "one table backs up another, record by record" with scenarios {
  with_tool(() => {
    write_file(
      "layout",
      """
        slot at 0+4 times 3 with stride=5
        slot[].count at 2+1
        slot[].check at 3+1 = xor of 0..3
        spare at 15+4 times 3
        spare[].copy at 0+4 = mirror of slot[]
        all at 27+1 = xor of slot[*].count
        """,
    )
    write_file("old", "ab12|cd25|ef47|ab12cd25ef477")
    write_file("block", "ab12|cd85|ef47|ab12cd25ef477")
    expect run_command("repair layout block --original old -n") == CommandResult {
      stdout: """
        slot[1].check at 0x08..0x09 = xor of 0x05..0x08
          0x08: 35 -> 3f
          because 0x07 was edited
        spare[1].copy at 0x13..0x17 = mirror of slot[1]
          0x13: 63 64 32 35 -> 63 64 38 3f
          because 0x07 was edited, slot[1].check was recalculated
        all at 0x1b..0x1c = xor of slot[*].count
          0x1b: 37 -> 3d
          because 0x07 was edited
        Fields that would change: 3 of 7.

        """,
    }

    expect_refusal("ab12|cd85|ef47|ab12cd95ef477", "--original old", 1, """
      block: both copies of a mirror were edited differently:
      spare[1].copy at 0x13..0x17 = mirror of slot[1]
        source 0x05: 63 64 38 35 (was 63 64 32 35)
        copy   0x13: 63 64 39 35 (was 63 64 32 35)
      Make them agree, or keep the sources with --trust-sources in place of --original.
      """)
  })
}

test "check passes an empty record, whatever the gap after it has" with scenarios {
  with_tool(() => {
    write_file(
      "layout",
      """
        slot at 0+4 times 4 with blank=0x2e stride=5
        slot[].check at 3+1 = xor of 0..3 with init=1
        """,
    )
    write_file("block", "ab13|....|...x|....|")
    expected = """
      slot[2].check at 0x0d..0x0e = xor of 0x0a..0x0d
        0x0d: has 78, but its inputs give 2f
      Wrong fields: 1 of 4.

      """
    expect run_command("check layout block") == CommandResult { exit_code: 1, stdout: expected }
  })
}

test "an empty record's fields still count for a cycle" with scenarios {
  with_tool(() => {
    write_file(
      "layout",
      """
        head at 0+1 = sum of slot[1]
        slot at 1+4 times 3 with blank=0x2e
        slot[].check at 3+1 = sum of 0..3, head
        """,
    )
    write_file("block", "x............")
    expect run_command("check layout block") == stopped(2, """
      layout: circular dependency:
        head covers 0x05..0x09, which overlaps slot[1].check at 0x08..0x09
        slot[1].check covers 0x00..0x01, which overlaps head at 0x00..0x01
      """)
  })
}

test "one edit deletes a record and adds another" with scenarios {
  with_tool(() => {
    write_file(
      "layout",
      """
        slot at 0+6 times 4 with blank=0x2e
        slot[].a at 2+1 = xor of 0..2 with init=0x40
        slot[].b at 5+1 = xor of 3..5 with init=0x40
        all at 24+1 = xor of slot[*].a with init=0x40
        """,
    )
    write_file("old", "abCcdGefCghO............@")
    write_file("block", "abCcdG......pr..........@")
    changes = """
      slot[2].a at 0x0e..0x0f = xor of 0x0c..0x0e
        0x0e: 2e -> 42
        because 0x0c..0x0e was edited
      slot[2].b at 0x11..0x12 = xor of 0x0f..0x11
        0x11: 2e -> 40
        because slot[2] is no longer empty
      all at 0x18..0x19 = xor of slot[*].a
        0x18: 40 -> 41
        because slot[1].a was edited, slot[2].a was recalculated

      """
    for report in ["{changes}Changed fields: 3 of 9.\n", "Changed fields: 0 of 9.\n"] {
      expect run_command("repair layout block --original old") == CommandResult { stdout: report }
      expect read_file_bytes("block") == copy "abCcdG......prB..@......A".bytes
      expect run_command("check layout block")
        == CommandResult { stdout: "Wrong fields: 0 of 9.\n" }
    }
  })
}

const counted_slots = "slot at 0+4 times 4 with blank=0x2e\nslot[].count at 2+1\n"

test "[used] leaves out the empty records, and [*] doesn't" with scenarios {
  with_tool(() => {
    write_file(
      "layout",
      counted_slots
        + "used at 16+1 = total of slot[used].count\nevery at 17+1 = total of slot[*].count",
    )
    write_file("block", "ab1c....de2f....cc")
    expected = """
      every at 0x11..0x12 = total of slot[*].count
        0x11: has 63, but its inputs give bf
      Wrong fields: 1 of 2.

      """
    expect run_command("check layout block") == CommandResult { exit_code: 1, stdout: expected }
  })
}

test "erasing a record takes its count out of the total" with scenarios {
  with_tool(() => {
    write_file("layout", counted_slots + "all at 16+1 = total of slot[used].count")
    write_file("old", "ab1cde2f........c")
    write_file("block", "ab1c............c")
    expect run_command("repair layout block --original old -n") == CommandResult {
      stdout: """
        all at 0x10..0x11 = total of slot[used].count
          0x10: 63 -> 31
          because 0x06 was edited
        Fields that would change: 1 of 1.

        """,
    }
  })
}

test "a record that's added is in use, with its recalculated check" with scenarios {
  with_tool(() => {
    write_file(
      "layout",
      counted_slots + """
        slot[].check at 3+1 = xor of 0..3
        index at 16+1 = xor of slot[used].check with init=0x40
        """,
    )
    write_file("old", "ab12....cd25....G")
    write_file("block", "ab12ef4.cd25....G")
    expect run_command("repair layout block --original old") == CommandResult {
      stdout: """
        slot[1].check at 0x07..0x08 = xor of 0x04..0x07
          0x07: 2e -> 37
          because 0x04..0x07 was edited
        index at 0x10..0x11 = xor of slot[used].check
          0x10: 47 -> 70
          because slot[1].check was recalculated
        Changed fields: 2 of 5.

        """,
    }

    expect run_command("check layout block") == CommandResult { stdout: "Wrong fields: 0 of 5.\n" }
  })
}

test "[used] can stand beside other inputs, which read an empty record as it is" with scenarios {
  with_tool(() => {
    write_file(
      "layout",
      """
        serial at 0+2
        slot at 2+3 times 4 with stride=4 blank=0x2e
        seal at 17+4 = crc32 of serial, slot[used], slot[0]
        """,
    )
    write_file("block", "SN...|abc|...|defxxxx")
    expected = """
      seal at 0x11..0x15 = crc32 of serial, slot[used], slot[0]
        0x11: has 78 78 78 78, but its inputs give 24 2b d8 50
      Wrong fields: 1 of 1.

      """
    expect run_command("check layout block") == CommandResult { exit_code: 1, stdout: expected }
  })
}

test "[used] gives no bytes if every record is empty" with scenarios {
  with_tool(() => {
    write_file(
      "layout",
      counted_slots + """
        all at 16+2 = total of slot[used].count
        seal at 18+2 = crc16-modbus of slot[used]
        low at 20+1 = sum of slot[used] with init=0x41
        """,
    )
    write_file("block", "................xxxxA")
    expected = """
      all at 0x10..0x12 = total of slot[used].count
        0x10: has 78 78, but its inputs give 00 00
      seal at 0x12..0x14 = crc16-modbus of slot[used]
        0x12: has 78 78, but its inputs give ff ff
      Wrong fields: 2 of 3.

      """
    expect run_command("check layout block") == CommandResult { exit_code: 1, stdout: expected }
  })
}

test "[used] is refused for a table without blank, and in a mirror" with scenarios {
  with_tool(() => {
    write_file(
      "x",
      "slot at 0+4 times 4\nslot[].count at 2+1\nall at 16+1 = total of slot[used].count\n",
    )
    expect run_command("order x")
      == stopped(2, "x: line 3: slot can't have [used], since it has no blank")

    write_file("x", "slot at 0+4 times 1 with blank=0x2e\nspare at 4+4 = mirror of slot[used]\n")
    expect run_command("order x") == stopped(2, "x: line 2: a mirror can't have [used]")
  })
}

test "a check may cover the total of its table, and stops the repair only if it's in doubt"
    with scenarios {
  with_tool(() => {
    write_file(
      "layout",
      counted_slots + """
        all at 16+1 = sum of slot[used].count
        slot[].check at 3+1 = sum of all
        """,
    )
    write_file("block", "ab1?...?........?")
    expect run_command("repair layout block").exit_code == 0
    expect read_file_bytes("block") == copy "ab1_..._........_".bytes

    // If the record is counted, its check is blank. If it isn't, its check is 0.
    expect_refusal(".......?........?", "", 1, unsettled("0x04..0x08"))
  })
}

test "a block that ends before a named range does is refused" with scenarios {
  with_tool(() => {
    write_file("layout", "c at 0+1 = xor of 1..3 with init=0x40\ndata at 3..64\n")
    write_file("block", "Cab")
    expect run_command("check layout block")
      == stopped(2, "block: it has 3 bytes, but data needs 64")

    write_file(
      "layout",
      "c at 0+1 = xor of 1..3 with init=0x40\nname at 3..6\nkeys at 6..10\nspare at 8+2\n",
    )
    write_file("old", "Cabxy")
    expect_refusal("Cacxy", "--original old", 2, "block: it has 5 bytes, but keys needs 10")

    write_file("old", "Cabxyz1234")
    expect_refusal("Cacxy", "--original old", 2, "block: its size is 5, but the original's is 10")

    write_file("block", "Cacxyz1234")
    expect run_command("repair layout block --original old -o new") == CommandResult {
      stdout: """
        c at 0x00..0x01 = xor of 1..3
          0x00: 43 -> 42
          because 0x02 was edited
        Changed fields: 1 of 1.

        """,
    }
  })
}

fn set_mode(path: Path, mode: Int) {
  main_host().run_function(() => file_details.chmod(path, mode) catch e { panic("{e}") })
}

fn mode_of(path: Path) -> Int? {
  main_host()
    .run_function(() => file_details.metadata(path, follow: true)?.mode catch e { panic("{e}") })
}

test "--out keeps a private block private" with scenarios {
  with_tool(() => {
    write_file("block", more_hours())
    set_mode("block", 0o600)
    expect run_command("repair layout block --original original -o out").exit_code == 0
    expect mode_of("out") == 0o600 and read_file_bytes("out") == more_hours_repaired()
  })
}

fn make_link(target: Path, at: Path) {
  main_host().run_function(() => file_details.make_symlink(target, at) catch e { panic("{e}") })
}

test "a new file is private unless everyone may read the block, and no other mode changes"
    with scenarios {
  with_tool(() => {
    mode = each(0o400, 0o600, 0o640, 0o604, 0o662, 0o751, 0o444, 0o644, 0o777)
    write_file("block", more_hours())
    set_mode("block", mode)
    make_link("block", "to_block")
    make_link("out", "to_out")

    earlier: Int? = each(none, 0o600, 0o664)
    if earlier is some(existing) {
      write_file("out", "old")
      set_mode("out", existing)
    }

    link = each("", "to_")
    expect run_command("repair layout {link}block --trust-sources -o {link}out").exit_code == 0
    expect read_file_bytes("out") == more_hours_repaired()
    expect mode_of("out")
      == (earlier else if mode is 0o444 | 0o644 | 0o777 { 0o644 } else { 0o600 })
    expect mode_of("block") == mode
  })
}

test "a private block that's repaired in place keeps its mode" with scenarios {
  with_tool(() => {
    write_file("block", more_hours())
    set_mode("block", 0o640)
    expect run_command("repair layout block --trust-sources {each("", "-o block")}").exit_code == 0
    expect mode_of("block") == 0o640
  })
}

test "a private block's new file is saved whole or not at all, and in its turn" with scenarios {
  with_tool(() => {
    write_file("block", more_hours())
    set_mode("block", 0o600)
    write_file("other", edited([(0x1a, 0)]))
    command = "repair layout block --trust-sources -o out"
    if each(true, false) {
      check_all_or_nothing(command)
    } else {
      check_concurrent(command, "repair layout other --trust-sources -o out")
    }
  })
}

fn unsettled(record: Str) -> Text {
  """
    block: the repair can't settle whether the record at {record} is empty:
    its data is blank, and its derived parts depend on which records are in use.
    Erase all of it, or write data into it.
    """
}

test "a half-erased record is named, if it leaves in doubt whether a total fits" with scenarios {
  with_tool(() => {
    write_file(
      "layout",
      """
        slot         at 2+4 times 2 with blank=0xff
        slot[].count at 0+2
        slot[].check at 3+1 = xor of 0..3, all
        all          at 0+2 = total of slot[used].count with item=2
        """,
    )
    write_file("old", [2, 1, 1, 1, 0, 3, 1, 0, 0, 2])
    options = each("--original old", "--trust-sources", "")
    expect_refusal([2, 1, 1, 1, 0, 3, 0xff, 0xff, 0xff, 2], options, 1, unsettled("0x06..0x0a"))
  })
}

test "two tables' checks may cover each other's totals, and leave them in doubt" with scenarios {
  with_tool(() => {
    write_file(
      "layout",
      """
        a at 2+3 times 2 with blank=0x7e
        a[].count at 0+1
        a[].check at 2+1 = xor of 0..2, all_b
        b at 8+3 times 2 with blank=0x7e
        b[].count at 0+1
        b[].check at 2+1 = xor of 0..2, all_a
        all_a at 0+1 = total of a[used].count with signed
        all_b at 1+1 = total of b[used].count with signed
        """,
    )
    expect_refusal("xx~ac~~c~bc~~c", "", 1, unsettled("0x05..0x08"))
  })
}

test "a total doesn't fit, unless a half-erased record's check depends on [used]" with scenarios {
  with_tool(() => {
    unchecked = """
      slot at 1+3 times 3 with blank=0x7e
      slot[].count at 0+1
      all at 0+1 = total of slot[used].count with signed

      """
    write_file("layout", unchecked + "slot[].check at 2+1 = xor of 0..2")
    expect_refusal("x?ac?bc~~c", "", 1, "block: all: the total 252 doesn't fit in 1 byte")

    write_file("layout", unchecked + "slot[].check at 2+1 = xor of 0..2, all")
    expect_refusal("x?ac?bc?cc", "", 1, "block: all: the total 189 doesn't fit in 1 byte")
    expect_refusal("x?ac?bc~~c", "", 1, unsettled("0x07..0x0a"))

    write_file("block", "x?a ?bc~~~")
    expect run_command("repair layout block -n") == CommandResult {
      stdout: """
        all at 0x00..0x01 = total of slot[used].count
          0x00: 78 -> 7e
          because it didn't match its inputs
        slot[1].check at 0x06..0x07 = xor of 0x04..0x06, all
          0x06: 63 -> 23
          because all was recalculated
        Fields that would change: 2 of 4.

        """,
    }
  })
}

const pages_with_sums = "page at 0+4 times 2\nsums[].sum at 0+1 = sum of page[]\n"

test "a record of nothing but a check is empty once that comes out blank" with scenarios {
  with_tool(() => {
    write_file("layout", pages_with_sums + "sums at 8+1 times 2 with blank=0xff")
    write_file("block", [0xff, 0, 0, 0, 1, 1, 1, 1, 0, 0])
    expect run_command("repair layout block").exit_code == 0
    expect read_file_bytes("block") == [0xff, 0, 0, 0, 1, 1, 1, 1, 0xff, 4]

    write_file("block", [0xff, 0, 0, 9, 1, 1, 1, 1, 0xff, 4])
    expect run_command("check layout block").exit_code == 0
  })
}

test "each of the README's ways keeps such a page guarded" with scenarios {
  with_tool(() => {
    write_file(
      "layout",
      pages_with_sums + each(
        "sums at 8+1 times 2",
        "sums at 8+2 times 2 with blank=0xff",
        "sums at 8+1 times 2 with blank=0xff\nall at 10+4 = crc32 of page",
      ),
    )
    write_file("block", [0xff, 0, 0, 0, 1, 1, 1, 1, 0, 0, 0, 0, 0, 0])
    expect run_command("repair layout block").exit_code == 0

    var block = read_file_bytes("block") else panic("the block was saved")
    expect block[8] == 0xff
    block[3] = 9
    write_file("block", block)
    expect run_command("check layout block").exit_code == 1
  })
}
