// What a run saves, under which names, and what it does if it can't.
import codec
import server/scenarios {
  CommandResult, check_concurrent, read_file, read_file_bytes, run_command, write_file,
}
import ../descriptor
import ../main { with_parser, with_tool }
import ./results { failures_in, saved_files }
import ./stock_parsers { remark, right_answer }

test "a finding is saved as a minimal descriptor, with its seed" with scenarios {
  with_tool(() => {
    result = run_command("run --parser crashes_or_hangs --seed 1 --cases 40 --jobs 1 --out out/a")
    expect result.stdout == """
      seed 1
      tried 40 cases, 12 of them valid
      FAILED: crashed with exit code 70 on a descriptor with a string that isn't UTF-8
        3 cases, first case 11 at address 5, shrunk from 49 bytes to 13
        out/a/seed-1-case-11.bin
      FAILED: hung on a descriptor whose records nest too deeply
        2 cases, first case 21 at address 7, shrunk from 124 bytes to 47
        out/a/seed-1-case-21.bin
      2 findings
      addresses: 48 claimed = 12 configured + 36 released
      audit passed: 6 configured and 2 in the pool

      """

    bytes = read_file_bytes("out/a/seed-1-case-11.bin") else panic("it wasn't saved")
    expect bytes.size == 13 and descriptor.label(bytes) == :bad_utf8
    expect read_file("out/a/seed-1-case-11.txt") == """
      failure: crashed with exit code 70 on a descriptor with a string that isn't UTF-8
      seed: 1
      case: 11
      mutations: short_body
      address: 5
      reproducer: shrunk from 49 bytes to 13
      hex: {codec.hex(bytes)}

      """
    expect read_file("out/a/seed-1-case-11.log") == ""
  })
}

test "an earlier reproducer is kept, and a run that's repeated adds no file" with scenarios {
  with_tool(() => {
    write_file("findings/seed-1-case-1.bin", "an earlier reproducer")
    for _ in 0..2 {
      expect run_command("run --parser configures_all --seed 1 --cases 1 --addresses 1")
        == CommandResult {
          exit_code: 1,
          stdout: """
            seed 1
            tried 1 case, 0 of them valid
            FAILED: configured a descriptor with a record that runs past the end of its parent
              1 case, first case 1 at address 1, shrunk from 30 bytes to 9
              findings/seed-1-case-1-2.bin
            1 finding
            addresses: 6 claimed = 6 configured + 0 released
            audit passed: 1 configured and 0 in the pool

            """,
        }
    }

    expect read_file("findings/seed-1-case-1.bin") == "an earlier reproducer"
    expect read_file("findings/seed-1-case-1-3.bin") is none
  })
}

// What a name's .bin may be before a run, compared with the reproducer that the run saves.
type Earlier = absent | same | one_bit_off | longer | empty | folder

test "whatever the folder holds, a finding takes the first name that costs no reproducer" (
  earlier: [Earlier; 4],
) with scenarios {
  with_tool(() => {
    run = "run --parser configures_all --seed 1 --cases 1"
    expect run_command("{run} --out fresh").exit_code == 1
    bytes = read_file_bytes("fresh/seed-1-case-1.bin") else panic("it wasn't saved")
    names = ["", "-2", "-3", "-4", "-5"].map(suffix => "findings/seed-1-case-1{suffix}")
    for at, kind in earlier {
      file = "{names[at]}.bin"
      write_file("{names[at]}.txt", "an earlier note")
      write_file("{names[at]}.log", "an earlier log")
      match kind {
        :absent => {}
        :same => write_file(file, bytes)
        :one_bit_off => write_file(file, concat([[bytes[0] ^ 1], bytes[1..]]))
        :longer => write_file(file, concat([bytes, [0]]))
        :empty => write_file(file, "")
        :folder => write_file("{file}/inside", "")
      }
    }

    files_of = names.map(name => ("{name}.bin", "{name}.txt"))
    var expected = files_of.map(((bin, note)) => (read_file_bytes(bin), read_file(note)))
    chosen = earlier.find_where(kind => kind is :absent | :same) else 4
    expected[chosen] = (bytes, read_file("fresh/seed-1-case-1.txt"))
    var logs = names.map(name => read_file("{name}.log"))
    logs[chosen] = remark(bytes)

    result = run_command(run)
    expect names.map(name => read_file("{name}.log")) == logs
    expect result.exit_code == 1 and saved_files(result.stdout) == [files_of[chosen].0[..]]
    expect files_of.map(((bin, note)) => (read_file_bytes(bin), read_file(note))) == expected
  })
}

test "two runs that save the same case at once keep both reproducers" with scenarios {
  with_parser(
    bytes => if bytes.size >= 28 { 3 } else { right_answer(bytes) },
    () => {
      run = "run --seed 1 --cases 1 --parser"
      check_concurrent("{run} configures_all", "{run} {each("custom", "configures_all")}")
    },
  )
}

test "a folder that can't be made stops the run before it begins" with scenarios {
  with_tool(() => {
    write_file("taken", "")
    result = run_command("run --parser correct --out taken")
    expect result.exit_code == 2 and result.stdout == ""
  })
}

test "a finding that can't be saved is trouble, and the others are still saved" with scenarios {
  with_tool(() => {
    write_file("findings/seed-1-case-11.txt/in-the-way", "")
    result = run_command("run --parser crashes_or_hangs --seed 1 --cases 40")
    expect result.exit_code == 2 and failures_in(result.stdout).size == 2
    expect saved_files(result.stdout).size == 1
    expect read_file_bytes("findings/seed-1-case-21.bin") is not none
  })
}

test "if a finding's note or log can't be saved, that's trouble, and the other still is"
    with scenarios {
  with_tool(() => {
    (blocked, other) = each(("txt", "log"), ("log", "txt"))
    write_file("findings/seed-1-case-1.{blocked}/in-the-way", "")
    write_file("findings/seed-1-case-1.{other}", "an earlier run's")
    result = run_command("run --parser configures_all --seed 1 --cases 1")
    expect result.exit_code == 2 and saved_files(result.stdout).is_empty()
    expect read_file("findings/seed-1-case-1.{other}") is some(text) and text != "an earlier run's"
  })
}
