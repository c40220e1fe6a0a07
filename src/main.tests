// These tests run the real main on a simulated machine.
import server/scenarios { CommandResult, run_command }

test "each file is read, or rejected with its reason" with scenarios {
  scenarios.run(main, autostart: false, files: [("a", "0,20,0\n"), ("b", "0,x,0\n")], () => {
    expect run_command("a b c") == CommandResult {
      stdout: """
        a: 1 rows
        b: line 1: field 2 isn't a number: "x"
        c: it can't be read: no such file or folder

        """,
    }
  })
}
