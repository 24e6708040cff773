// Which files the drawing may replace, and what happens when a path can't be used.
import file_details
import server/scenarios { CommandResult, read_file, run_command, write_file }
import /src/main { cuffs, with_job }
import /src/samples

test "an old drawing is replaced, but only if there's a layout" with scenarios {
  with_job(cuffs, () => {
    write_file("out.svg", "<svg>old")
    write_file("narrow", cuffs.replace("100", "49"))
    write_file("empty", "width 100")
    expect run_command("narrow out.svg").exit_code == 1
    expect run_command("empty out.svg")
      == CommandResult { exit_code: 2, stderr: "gown: empty: there's no `piece` to cut\n" }
    expect read_file("out.svg") == "<svg>old"

    expect run_command("job out.svg").exit_code == 0
    expect read_file("out.svg") is some(picture) and picture.starts_with("<svg xmlns")
  })
}

test "the drawing never replaces the job" with scenarios {
  with_job(cuffs, () => {
    expect run_command("job ./job")
      == CommandResult { exit_code: 2, stderr: "gown: the drawing would replace the job\n" }
    expect read_file("job") == cuffs
  })
}

// This is what `gown *.txt` comes to in a folder with two jobs.
test "the drawing never replaces another job" with scenarios {
  stderr = "gown: sash.txt isn't a drawing, so it won't be replaced\n"
  sash = samples.text("width 130", samples.rectangle("sash", "1", 15, 300, 100))
  with_job(cuffs, () => {
    write_file("sash.txt", sash)
    expect run_command("job sash.txt") == CommandResult { exit_code: 2, stderr }
    expect read_file("sash.txt") == sash
  })
}

test "a file is replaced just if it's empty or a drawing, whatever its name" (
  rest: List<u8>,
  is_linked: Bool,
) with scenarios {
  contents = concat([each("", "<", "<sv", "<svg", "<SVG", " <svg"), rest])
  name = each("out.svg", "notes")
  file = if is_linked { "elsewhere" } else { name }
  with_job(cuffs, () => {
    write_file(file, contents)
    if is_linked {
      scenarios.main_host().run_function(() => file_details.make_symlink("elsewhere", "./{name}"))
    }

    result = run_command("job {name} --tries 0")
    if contents.is_empty() or contents.starts_with("<svg") {
      expect result.exit_code == 0
      expect read_file(file) is some(picture) and picture.contains(">cuff right<")
    } else {
      expect result.exit_code == 2 and result.stdout == "" and result.stderr.contains(name)
      expect scenarios.read_file_bytes(file) == contents
    }
  })
}

// This job has no layout, so a search would end in exit code 1.
test "a file that has to be kept is refused before the search" with scenarios {
  with_job(cuffs.replace("100", "49"), () => {
    write_file("notes", "ivory")
    expect run_command("job notes").exit_code == 2
  })
}

test "a file that can't be read is kept" with scenarios {
  contents = each("", "<svg>old", "ivory")
  with_job(cuffs, () => {
    write_file("out.svg", contents)
    scenarios.main_host().run_function(() => file_details.chmod("out.svg", 0o200))
    expect run_command("job out.svg")
      == CommandResult { exit_code: 2, stderr: "gown: \"out.svg\": access is denied\n" }
    expect read_file("out.svg") == contents
  })
}

test "a drawing that can't be saved is exit code 3" with scenarios {
  with_job(cuffs, () => {
    result = run_command("job nowhere/out.svg")
    expect result.exit_code == 3 and result.stdout == ""
  })
}

test "a drawing whose name is too long is exit code 3" with scenarios {
  name = "x".repeat(300) + ".svg"
  stderr = "gown: \"{name}\": the path or the operation is invalid\n"
  with_job(cuffs, () => {
    expect run_command("job {name}") == CommandResult { exit_code: 3, stderr }
  })
}

test "a path that leads nowhere is exit code 3 as the drawing, and 2 as the job" with scenarios {
  long = "x".repeat(256)
  path = each(long, "{long}/a", "loop", "loop/a", "locked/a", "folder", "folder/a/b", "nowhere/a")
  with_job(cuffs, () => {
    write_file("folder/a", "")
    write_file("locked/a", "")
    scenarios.main_host().run_function(() => {
      file_details.make_symlink("back", "loop")
      file_details.make_symlink("loop", "back")
      file_details.chmod("locked", 0)
    })

    for (arguments, exit_code) in [("job {path}", 3), ("{path} out.svg", 2)] {
      result = run_command(arguments)
      expect result.exit_code == exit_code and result.stdout == "" and result.stderr.contains(path)
    }
  })
}
