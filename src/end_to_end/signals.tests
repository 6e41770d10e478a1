// Signals, and a reader that goes away, in the middle of a run.
import server/scenarios {
  HostProcess, read_file, remove_file, run_command, start_command, wait, write_file,
}
import ../main { with_tool }

test "a signal puts the unfinished groups back, and keeps the finished ones" with scenarios {
  with_tool(() => {
    process = start_command("car release --speed 1")
    wait(90s)
    process.signal(each(:int, :term, :hup))
    expect process.wait_for_exit(5m) == 1
    expect process.stdout().contains("driving: going back, because the update was interrupted\n")
    expect process.stdout().ends_with("Still to be updated: driving, network, display.\n")
  })
}

test "the car is saved after a signal, however long it takes to put back" with scenarios {
  with_tool(() => {
    process = start_command("car release --speed 1 --save car")
    wait(90s)
    process.signal(each(:int, :term, :hup))
    expect process.wait_for_exit(5m) == 1
    expect process.stdout()
      .contains("\nLoaded for next time: central 100%, screen 16%, motor 100%.\n")
    expect run_command("car release").stdout
      .contains("screen: loading its spare with 12.0, from 16%\n")
  })
}

test "a signal ends loading ahead, and what was loaded is saved" with scenarios {
  with_tool(() => {
    process = start_command("car release --parked 300 --speed 1 --save car")
    wait(104.5s)
    process.signal(:term)
    expect process.wait_for_exit(2s) == 1
    expect process.stdout()
      .contains("0:01:45  group display: not started; the update was interrupted\n")
    expect process.stdout().contains("\nLoaded for next time: screen 6%, motor 50%.\n")
  })
}

test "a reader that goes away ends the tool with 141" with scenarios {
  with_tool(() => {
    process = start_command("car release")
    process.close_output()
    expect process.wait_for_exit(1m) == 141
  })
}

test "the car is saved though the reader has gone" with scenarios {
  with_tool(() => {
    process = start_command("car release --save next")
    process.close_output()
    expect process.wait_for_exit(1m) == 141
    expect run_command("next release").exit_code == 0
  })
}

test "a first Ctrl-C after SIGTERM or SIGHUP still lets the groups go back, and the car be saved"
    with scenarios {
  with_tool(() => {
    process = start_command("car release --speed 1 --save next")
    wait(100s)
    process.signal(each(:term, :hup))
    wait(30s)
    process.signal(:int)
    expect process.wait_for_exit(5m) == 1
    expect process.stdout().contains("group driving: put back\n")
    expect process.stdout().ends_with("Still to be updated: driving, network, display.\n")
    expect read_file("next") is not none
  })
}

test "a first Ctrl-C after the reader has gone still lets the car be saved" with scenarios {
  with_tool(() => {
    process = start_command("car release --speed 1 --save next")
    wait(100s)
    process.close_output()
    wait(30s)
    process.signal(:int)
    expect process.wait_for_exit(5m) == 141
    expect read_file("next") is not none
  })
}

type Interruption = ctrl_c | term | hup | reader_gone

// Interrupts the sample every two seconds, from just before its news at 0:01:50. Putting it back
// takes a minute, and the silent lights then keep the version check going until 0:03:10.
fn interrupt(interruptions: [Interruption]) -> HostProcess {
  remove_file("next")
  write_file("faults", `[{"type": "silence", "unit": "lights", "at": 0, "seconds": 190}]`)
  process = start_command("car release --faults faults --speed 1 --save next")
  wait(109.5s)
  for interruption in interruptions {
    match interruption {
      :ctrl_c => process.signal(:int)
      :term => process.signal(:term)
      :hup => process.signal(:hup)
      :reader_gone => process.close_output()
    }

    wait(2s)
  }

  process
}

fn ending_of(process: HostProcess) -> (Int?, Text, Text?) {
  (process.wait_for_exit(5m), process.stdout(), read_file("next"))
}

test "a first Ctrl-C changes nothing in a run that other interruptions have sent back"
    with scenarios {
  with_tool(() => {
    others: List<Interruption> = [:term, :hup, :reader_gone]
    before = [each(others), each(others)].first_items(each(1, 2))
    without = ending_of(interrupt(before))
    expect without.2 is not none

    for delay in [0s, 70s] {
      process = interrupt(before)
      wait(delay)
      expect process.exit_code() is none
      process.signal(:int)
      expect ending_of(process) == without
    }
  })
}

test "only a second Ctrl-C ends a run at once, whatever comes before it or between the two"
    with scenarios {
  with_tool(() => {
    other = each(Interruption.term, :hup, :reader_gone)
    first: List<Interruption> = each([:ctrl_c], [other, :ctrl_c], [:ctrl_c, other])
    (exit_code, _, saved) = ending_of(interrupt(first))
    expect saved is not none

    // The simulated machine reports a pipe that closes after Ctrl-C, and a real one doesn't. So
    // test/signals.py checks that exit code.
    if first != [:ctrl_c, :reader_gone] {
      expect exit_code == if first[0] is :reader_gone { 141 } else { 1 }
    }

    expect interrupt(first + [:ctrl_c]).exit_code() == 130 and read_file("next") is none
  })
}
