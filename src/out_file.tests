import sim
import server/scenarios {
  CommandResult, check_all_or_nothing, check_concurrent, read_file_bytes, run_command, write_file,
}
import ./samples { header }
import ./scenes { kept_out, other_sample, refusal, sample, with_index, with_tool }

test "--out can't be any of the logbooks" with scenarios {
  with_tool(() => {
    expect run_command("build {each("log", "log other", "other log")} -o ./log")
      == refusal(2, "--out is the logbook itself")
    expect read_file_bytes("log") == copy sample.bytes
  })
}

test "build never changes a file that isn't an index" (rest: List<u8>) with scenarios {
  // The first is a copy of the logbook, and the last is a logbook whose header looks like an index.
  start = each(sample, other_sample, "x", "currency index 2,{header}")
  contents = concat([start, rest])
  with_tool(() => {
    write_file("kept", contents)
    expect run_command("build log -o kept").exit_code == 2
    expect read_file_bytes("kept") == contents
  })
}

test "build leaves notes alone, even if they begin as an index does" with scenarios {
  notes = "currency index{each("", " 2", " 3")}\nAsk Ann about March.\n"
  with_tool(() => {
    write_file("notes.txt", notes)
    expect run_command("build log -o notes.txt") == refusal(2, kept_out)
    expect read_file_bytes("notes.txt") == copy notes.bytes
  })
}

test "an index that's cut short in its first line is text, and is left alone" with scenarios {
  start = "currency index{each("", " 2", " 3")}\n".first_bytes(each(1, 5, 16, 17))
  with_tool(() => {
    write_file("index", start)
    expect run_command("build log -o index") == refusal(2, kept_out)
    expect read_file_bytes("index") == copy start.bytes
  })
}

test "a file that begins as an index does is replaced exactly when it isn't text" (byte: u8)
    with scenarios {
  first_line = "currency index{sim.one_of(["", " 2", " 3"])}\n"
  notes = "\tZo\u{eb} ~\r\n".repeat(sim.one_of([0, 1, 30_000]))
  odd = sim.one_of([byte, byte % 0x21, 0x7f])
  contents = concat([first_line, notes, [odd], sim.one_of(["", "more\n"])])
  is_control = odd is 0..=8 | 11 | 12 | 14..=31 | 127
  with_tool(() => {
    write_file("out", contents)
    expect run_command("build log -o out")
      == if is_control { CommandResult {} } else { refusal(2, kept_out) }
    expect (read_file_bytes("out") == contents) == not is_control
  })
}

test "build replaces an index, even one that's old, damaged or cut short" with scenarios {
  with_index(() => {
    index = read_file_bytes("index") else panic("it was built")
    write_file(
      "index",
      each(
        index[..0],
        index[..index_file.preamble_size],
        index[..index.size - 1],
        concat([index, "more"])[..],
        "currency index\n\u{1}of the first version".bytes,
        "currency index 2\n\u{0}of the second version".bytes,
      ),
    )
    expect run_command("build log -o index") == CommandResult {}
    expect read_file_bytes("index") == index
  })
}

test "an --out that can't be written is lost output" with scenarios {
  with_tool(() => { expect run_command("build log -o x/index").exit_code == 3 })
}

test "whatever fails, the index is the old one or the new one" with scenarios {
  with_tool(() => {
    expect run_command("build other -o index") == CommandResult {}
    check_all_or_nothing("build {each("log", "other log")} -o index")
  })
}

test "two builds at once act as if one ran after the other" with scenarios {
  with_tool(() => check_concurrent("build log -o index", "build other -o index"))
}

test "a question during a build is answered from the old index or the new one" with scenarios {
  with_index(() => check_concurrent("build other -o index", "current index 2024-02-29"))
}
