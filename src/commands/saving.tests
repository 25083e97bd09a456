// Which files a repair reads and saves, with what mode, and how it bears failures and other runs.
import file_details
import server/scenarios {
  check_all_or_nothing, check_concurrent, main_host, read_file_bytes, run_command, write_file,
}
import ../main { edited, more_hours, more_hours_repaired, stopped, with_tool }

fn set_mode(path: Path, mode: Int) {
  main_host().run_function(() => file_details.chmod(path, mode) catch e { panic("{e}") })
}

fn mode_of(path: Path) -> Int? {
  main_host()
    .run_function(() => file_details.metadata(path, follow: true)?.mode catch e { panic("{e}") })
}

fn make_link(target: Path, at: Path) {
  main_host().run_function(() => file_details.make_symlink(target, at) catch e { panic("{e}") })
}

fn write_unreadable_block() {
  write_file("secret", more_hours())
  set_mode("secret", 0)
}

test "a repair never writes over its other inputs, or makes up a block" with scenarios {
  with_tool(() => {
    write_file("block", more_hours())
    expect run_command("repair layout block --original original -o original")
      == stopped(2, "original: the result can't be saved over the original")
    expect run_command("repair layout block --trust-sources -o layout")
      == stopped(2, "layout: the result can't be saved over the layout")
    expect run_command("repair layout block --original original --trust-sources").exit_code == 2
    expect run_command("repair layout x") == stopped(2, "x: no such file or folder")
    expect run_command("repair layout x/y") == stopped(2, "x/y: no such file or folder")
    expect read_file_bytes("x") is none
  })
}

test "a repair in place calls a block that can't be read a bad input" with scenarios {
  with_tool(() => {
    write_unreadable_block()
    expect run_command("repair layout secret") == stopped(2, "secret: access is denied")
  })
}

test "every command blames a bad block alike, and doesn't blame a good one" with scenarios {
  with_tool(() => {
    write_unreadable_block()
    write_file("folder/block", more_hours())
    block = each("secret", "missing", "missing/block", "folder", ".", "original/block")
    checked = run_command("check layout {block}")
    expect checked.exit_code == 2
    options = each("", "-n", "-o out")
    expect run_command("repair layout {block} {options}") == checked

    main_host().edit_disk(disk => { disk.free_bytes = 0 })
    expect run_command("repair layout folder/block --trust-sources {options}").exit_code
      == if options == "-n" { 0 } else { 3 }
  })
}

test "whatever fails, the block is the edited one or the repaired one" with scenarios {
  with_tool(() => {
    write_file("block", more_hours())
    check_all_or_nothing("repair layout block --original original {each("", "-o out")}")
  })
}

test "two commands at once act as if one ran after the other" with scenarios {
  with_tool(() => {
    write_file("block", more_hours())
    second = each("repair layout block --trust-sources", "check layout block")
    check_concurrent("repair layout block --original original", second)
  })
}

test "a repair that's saved over a block doesn't lose another that's saved there" with scenarios {
  with_tool(() => {
    write_file("block", more_hours())
    write_file("other", edited([(0x1a, 0)]))
    check_concurrent(
      "repair layout block --trust-sources {each("-o block", "")}",
      "repair layout other --trust-sources -o block",
    )
  })
}

test "--out keeps a private block private" with scenarios {
  with_tool(() => {
    write_file("block", more_hours())
    set_mode("block", 0o600)
    expect run_command("repair layout block --original original -o out").exit_code == 0
    expect mode_of("out") == 0o600 and read_file_bytes("out") == more_hours_repaired()
  })
}

test "a new file is private unless everyone may read the block, and no other mode changes"
    with scenarios {
  with_tool(() => {
    mode = each(0o400, 0o600, 0o640, 0o604, 0o662, 0o751, 0o444, 0o644, 0o777)
    write_file("block", more_hours())
    set_mode("block", mode)
    make_link("block", "to_block")
    make_link("out", "to_out")

    earlier: Int? = each(none, 0o600, 0o664)
    if earlier is some(existing) {
      write_file("out", "old")
      set_mode("out", existing)
    }

    link = each("", "to_")
    expect run_command("repair layout {link}block --trust-sources -o {link}out").exit_code == 0
    expect read_file_bytes("out") == more_hours_repaired()
    expect mode_of("out")
      == (earlier else if mode is 0o444 | 0o644 | 0o777 { 0o644 } else { 0o600 })
    expect mode_of("block") == mode
  })
}

test "a private block that's repaired in place keeps its mode" with scenarios {
  with_tool(() => {
    write_file("block", more_hours())
    set_mode("block", 0o640)
    expect run_command("repair layout block --trust-sources {each("", "-o block")}").exit_code == 0
    expect mode_of("block") == 0o640
  })
}

test "a private block's new file is saved whole or not at all, and in its turn" with scenarios {
  with_tool(() => {
    write_file("block", more_hours())
    set_mode("block", 0o600)
    write_file("other", edited([(0x1a, 0)]))
    command = "repair layout block --trust-sources -o out"
    if each(true, false) {
      check_all_or_nothing(command)
    } else {
      check_concurrent(command, "repair layout other --trust-sources -o out")
    }
  })
}
