// These tests run the real main on a simulated machine.
import server/scenarios { CommandResult, run_command }

test "each file is read, or rejected with its reason" with scenarios {
  scenarios.run(
    main,
    autostart: false,
    files: [("a", "0,20,0\n1,30,1\n2,40,0"), ("b", "0,x,0\n")],
    () => {
      expect run_command("-b zero a b c") == CommandResult {
        stdout: """
          a: 10 K/min
          b: line 1: field 2 isn't a number: "x"
          c: it can't be read: no such file or folder

          """,
      }
    },
  )
}
