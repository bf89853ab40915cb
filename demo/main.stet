// A tiny language with three threads, and a debugger that samples their stacks, suspends one of
// them, steps that one from a breakpoint and then replaces a function under them all.

import cores
import safepoints {
  Coordinator, Debugger, Departures, Outside, Safepoints, State, Thread, ThreadId,
}
import tasks

type Name = spin | step | doze
type Op = count | call(Name) | nap(Duration) | repeat | back | halt
type Program = Map<Name, List<Op>>

data Frame { function: Name, next_op: Size = 0 }

// There's a breakpoint at the start of the function `break_in`.
data Machine {
  program: Program = Map(),
  frames: List<Frame> = [],
  count: Int = 0,
  break_in: Name? = none,
}

type Question = backtrace | count

Machine is State {
  fn empty() -> Machine { Machine {} }

  fn perform(edit self, question: Question) -> Text {
    match question {
      :backtrace => @frames.map(frame => frame.function.name).join(" > ")
      :count => "{@count}"
    }
  }
}

const first_program: Program = Map.of_pairs([
  (:spin, [:call(:step), :repeat]),
  (:step, [:count, :back]),
  (:doze, [:nap(500ms), :call(:step), :repeat]),
])

// It polls only at the start of a function. So `step`, which calls nothing, is never half done.
fn interpret(edit thread: Thread<Machine>) {
  loop {
    edit machine = thread.state
    edit frame = machine.frames.last() else return
    op = machine.program[frame.function][frame.next_op]
    frame.next_op += 1
    match op {
      :count => machine.count += 1
      :call(function) => {
        machine.frames.push(Frame { function })
        if machine.break_in == function { thread.breakpoint() }
        thread.poll()
      }
      :repeat => {
        frame.next_op = 0
        thread.poll()
      }
      :nap(time) => _ = thread.blocking(() => tasks.sleep(time))
      :back => _ = machine.frames.pop()
      :halt => return
    }
  }
}

fn start(name: Str, function: Name) {
  machine = Machine { program: first_program, frames: [Frame { function }] }
  safepoints.run_thread(name, machine, interpret)
}

fn ask(heading: Str, question: Question) {
  Console.print("{heading}:")
  for reply in Outside<Machine>.ask_all(question).sorted_by(reply => reply.thread.name[..]) {
    note = if reply.on_behalf { " (answered on its behalf)" } else { "" }
    Console.print("  {reply.thread.name}: {reply.answer}{note}")
  }
}

fn whereabouts(id: ThreadId) -> Text {
  Outside<Machine>.visit(
    id,
    (edit machine) => "in {machine.perform(:backtrace)}, with a count of {machine.count}",
  )
}

fn break_and_step(edit debugger: Debugger<Machine>, id: ThreadId) {
  Outside<Machine>.visit(id, (edit machine) => { machine.break_in = :step })
  hit = debugger.wait()
  Console.print("{hit.thread.name} hit a breakpoint {whereabouts(id)}: {hit.report}")
  ask("Their counts, with the program held", :count)

  Outside<Machine>.visit(id, (edit machine) => { machine.break_in = none })
  for polls in [1, 1, 1, 1000] {
    step = debugger.step(id, polls)
    Console.print("After {step.polls.with_noun("poll", "polls")}, it's {whereabouts(id)}")
  }

  ask("Their counts after those steps", :count)
  if debugger.resume() == :hit_unreported { panic("no other thread has a breakpoint") }
}

fn debug() {
  // This gives the threads time to get going.
  while tasks.sleep(20ms) is :woke and safepoints.threads<Machine>().size < 3 {}

  ask("Their stacks", :backtrace)

  ann = safepoints.threads<Machine>().first_where(thread => thread.name == "ann")?.id
    else panic("ann runs until her code is replaced")

  Outside<Machine>.suspend(ann, () => {
    ask("Their counts, with ann suspended", :count)
    _ = tasks.sleep(50ms)
    ask("And 50 ms later", :count)
  })

  Outside<Machine>.debug((edit debugger) => break_and_step(edit debugger, ann))

  report = Outside<Machine>.stop_all((edit stopped) => {
    for edit thread in stopped { thread.state.program[:step] = [:halt] }
  })

  Console.print("Replaced `step` with one that halts: {report}")
}

fn main() {
  with Safepoints, Departures = Coordinator<Machine>.new() {
    cores.each(4, core => match core {
      0 => debug()
      1 => start("ann", :spin)
      2 => start("bo", :spin)
      else => start("cy", :doze)
    })
  }

  Console.print("Every thread has halted.")
}
