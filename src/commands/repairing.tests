// What `repair` reports, and when it stops.
import server/scenarios { CommandResult, read_file_bytes, run_command, write_file }
import ../main { drive, edited, expect_refusal, more_hours, more_hours_repaired, with_tool }

const more_hours_explained = """
  hours_total at 0x20..0x24 = total of hours
    0x20: 0b 02 00 00 -> 0c 02 00 00
    because 0x18 was edited
  bank_crc at 0x26..0x28 = crc16-modbus of 0x10..0x26
    0x26: fb c9 -> fa bf
    because 0x18 was edited, hours_total was recalculated
  backup at 0x28..0x40 = mirror of bank
    0x30: 78 -> 79
    0x38: 0b -> 0c
    0x3e: fb c9 -> fa bf
    because 0x18 was edited, hours_total was recalculated, bank_crc was recalculated
  seal at 0x00..0x04 = crc32 of 0x00..0x40
    0x00: 1b 92 1c 17 -> 73 57 cf db
    because 0x18 was edited, hours_total was recalculated, bank_crc was recalculated, and more

  """

// A check, a backup of it and its data, and a seal around them all.
const sealed_backup = """
  inner at 2+1 = xor of 0..2 with init=0x40
  backup at 3+3 = mirror of 0..3
  seal at 6+1 = sum of 0..7 with self=zero init=0x40
  """

test "a repair explains and saves its changes, and a second run makes none" with scenarios {
  with_tool(() => {
    write_file("block", more_hours())
    for report in ["{more_hours_explained}Changed fields: 4 of 6.\n", "Changed fields: 0 of 6.\n"] {
      expect run_command("repair layout block --original original")
        == CommandResult { stdout: report }
      expect read_file_bytes("block") == more_hours_repaired()
    }
  })
}

test "scattered edits are cut short, and a check that was edited is its own cause" with scenarios {
  with_tool(() => {
    write_file("layout", "all at 8+1 = xor of 0..8 with init=0x40\nlast at 10+1 = sum of 9+1\n")
    write_file("old", "aaaaaaaa@zz")
    write_file("block", "bacadafa@zy")
    expect run_command("repair layout block --original old -n") == CommandResult {
      stdout: """
        all at 0x08..0x09 = xor of 0..8
          0x08: 40 -> 43
          because 0x00 was edited, 0x02 was edited, 0x04 was edited, and more
        last at 0x0a..0x0b = sum of 9+1
          0x0a: 79 -> 7a
          because it was edited itself
        Fields that would change: 2 of 2.

        """,
    }
  })
}

test "a dry run and --out leave the block alone" with scenarios {
  with_tool(() => {
    write_file("block", more_hours())
    expect run_command("repair layout block --original original -n -o out")
      == CommandResult { stdout: "{more_hours_explained}Fields that would change: 4 of 6.\n" }
    expect read_file_bytes("out") is none

    expect run_command("repair layout block --trust-sources -o out").exit_code == 0
    expect read_file_bytes("out") == more_hours_repaired()
    expect read_file_bytes("block") == more_hours()
  })
}

test "a conflict stops the repair, and shows both copies" with scenarios {
  with_tool(() => {
    expect_refusal(edited([(0x10, 1), (0x28, 2)]), "--original original", 1, """
      block: both copies of a mirror were edited differently:
      backup at 0x28..0x40 = mirror of bank
        source 0x10: 01 (was b8)
        copy   0x28: 02 (was b8)
      Make them agree, or keep the sources with --trust-sources in place of --original.
      """)
    expect_refusal(edited([(5, 0xfb)]), "--original original", 1, """
      block: a mirror's copy was edited, but its source wasn't:
      not_version at 0x05..0x06 = mirror of version
        source 0x04: 03 (not edited)
        copy   0x05: fb (was fc)
      A repair would undo that. Make the same edit in the source, or put the copy back.
      """)
    expect_refusal(more_hours(), "", 1, """
      block: a mirror's copies differ, and either may be the one that was edited:
      backup at 0x28..0x40 = mirror of bank
        source 0x18: 79
        copy   0x30: 78
      Give the unedited block as --original, or overwrite the copies with --trust-sources.
      """)
  })
}

test "a long mirror's conflict shows just the byte that was edited" with scenarios {
  with_tool(() => {
    write_file("layout", "backup at 12+12 = mirror of 0+12\n")
    write_file("old", "abcdefghijklabcdefghijkl")
    expect_refusal("abcdefghijklabcXefghijkl", "--original old", 1, """
      block: a mirror's copy was edited, but its source wasn't:
      backup at 0x0c..0x18 = mirror of 0+12
        source 0x03: 64 (not edited)
        copy   0x0f: 58 (was 64)
      A repair would undo that. Make the same edit in the source, or put the copy back.
      """)
  })
}

test "with no original, copies that differ need their sources to be trusted once" with scenarios {
  with_tool(() => {
    write_file("layout", sealed_backup)
    expect_refusal("aeCabCL", "", 1, """
      block: a mirror's copies differ, and either may be the one that was edited:
      backup at 0x03..0x06 = mirror of 0..3
        source 0x00: 61 65 43
        copy   0x03: 61 62 43
      Give the unedited block as --original, or overwrite the copies with --trust-sources.
      """)
    expect run_command("repair layout block --trust-sources") == CommandResult {
      stdout: """
        inner at 0x02..0x03 = xor of 0..2
          0x02: 43 -> 44
          because it didn't match its inputs
        backup at 0x03..0x06 = mirror of 0..3
          0x03: 61 62 43 -> 61 65 44
          because inner was recalculated
        seal at 0x06..0x07 = sum of 0..7
          0x06: 4c -> 54
          because inner was recalculated, backup was recalculated
        Changed fields: 3 of 3.

        """,
    }

    expect run_command("repair layout block")
      == CommandResult { stdout: "Changed fields: 0 of 3.\n" }
  })
}

test "a copy that an earlier repair changed counts as edited, and the advice works" with scenarios {
  with_tool(() => {
    var block = more_hours_repaired()
    block[0x18] = drive[0x18] + 2
    write_file("block", block)
    expect run_command("repair layout block --original original").stderr.contains("--trust-sources")
    expect run_command("repair layout block --trust-sources").exit_code == 0
    expect run_command("check layout block").exit_code == 0
  })
}

test "an original with a wrong seal stops the repair of a fair edit" with scenarios {
  with_tool(() => {
    write_file("layout", sealed_backup)
    write_file("old", "abCabCM")
    expect_refusal("aeCabCM", "--original old", 1, """
      old: the original doesn't follow the layout, so one of them is wrong:
      seal at 0x06..0x07 = sum of 0..7
        0x06: has 4d, but its inputs give 4c
      """)
  })
}

test "a wrong original, a wrong size or an overflow stops the repair" with scenarios {
  with_tool(() => {
    write_file("bad", edited([(0, 0)]))
    expect_refusal(more_hours(), "--original bad", 1, """
      bad: the original doesn't follow the layout, so one of them is wrong:
      seal at 0x00..0x04 = crc32 of 0x00..0x40
        0x00: has 00 92 1c 17, but its inputs give 1b 92 1c 17
      """)

    write_file("bad", drive[..63])
    expect_refusal(drive, "--original bad", 2, "block: its size is 64, but the original's is 63")
    expect_refusal([], "", 2, "block: it has 0 bytes, but the layout's size is 64")

    write_file("layout", "t at 0+1 = total of 1..3")
    expect_refusal([0, 200, 100], "", 1, "block: t: the total 300 doesn't fit in 1 byte")
    expect run_command("check layout block").stdout
      .contains("  the total 300 doesn't fit in 1 byte")
  })
}
