// The scripts' two ways to measure a call: by the clock, and by counts of its work.

import exec
import json

// How many times larger than usual to make the graphs. It's the script's argument, if it has one.
pub fn scale() -> Int {
  if Env.args() is [arg] { arg.to_int() else panic("the scale is a number") } else { 1 }
}

// Prints how long the call took, and panics if that's over the limit. Make the limit over ten times
// what's usual, so that a busy machine passes.
pub fn timed<T, E>(name: Str, limit: Duration, call: fn() -> T fails E) -> T fails E {
  start = Clock.monotonic()
  answer = call()
  time = Clock.monotonic() - start
  Console.print("{name}: {time.ms()} ms")
  if time > limit { panic("the last call took too long") }
  answer
}

// One case of a line of `stet eval`: its choices, what it returned, and what it cost.
pub data Cost { choices: List<Text>, results: List<Text>, work: F64, peak_bytes: F64 }

// Runs each case of a line in a script's file, and panics unless they all finish. The counts are
// the same on a slow or busy machine, as a clock's readings aren't.
pub fn costs(script: Str, line: Str) -> List<Cost> {
  output = exec.output(
    "stet eval {exec.any_argument(script)} --cost --json --for 5m {exec.any_argument(line)}"
  )
  report = json.parse(output)
  run = report.at("lines").item(0)
  if run.at("outcome").text() != "ran" or not run.at("is_complete").bool() {
    Log.line("{line} wasn't run in full")
    panic("each case is tried")
  }

  run.at("cases").items().map(case => {
    choices = case.at("choices").items().map(choice => "{choice.text()}")
    ending = case.at("ending").text()
    if ending != "finished" {
      Log.line("{line} ended as {ending}, with the choices {choices}")
      panic("each case finishes")
    }

    Cost {
      choices,
      results: case.at("results").items().map(each => "{each.text()}"),
      work: case.at("work").float(),
      peak_bytes: case.at("peak_bytes").float(),
    }
  })
}
