// A tiny language with three threads, and a debugger that samples their stacks, suspends one of
// them and then replaces a function under them all.

import cores
import safepoints { Coordinator, Departures, Outside, Safepoints, State, Thread }
import tasks

type Name = spin | step | doze
type Op = count | call(Name) | nap(Duration) | repeat | back | halt
type Program = Map<Name, List<Op>>

data Frame { function: Name, next_op: Size = 0 }
data Machine { program: Program = Map(), frames: List<Frame> = [], count: Int = 0 }

type Question = backtrace | count

Machine is State {
  fn empty() -> Machine { Machine {} }

  fn perform(edit self, question: Question) -> Text {
    match question {
      :backtrace => @frames.map(frame => frame.function.name).join(" > ")
      :count => "{@count}"
    }
  }
}

const first_program: Program = Map.of_pairs([
  (:spin, [:call(:step), :repeat]),
  (:step, [:count, :back]),
  (:doze, [:nap(500ms), :call(:step), :repeat]),
])

// It polls only at the start of a function. So `step`, which calls nothing, is never half done.
fn interpret(edit thread: Thread<Machine>) {
  loop {
    edit machine = thread.state
    edit frame = machine.frames.last() else return
    op = machine.program[frame.function][frame.next_op]
    frame.next_op += 1
    match op {
      :count => machine.count += 1
      :call(function) => {
        machine.frames.push(Frame { function })
        thread.poll()
      }
      :repeat => {
        frame.next_op = 0
        thread.poll()
      }
      :nap(time) => _ = thread.blocking(() => tasks.sleep(time))
      :back => _ = machine.frames.pop()
      :halt => return
    }
  }
}

fn start(name: Str, function: Name) {
  machine = Machine { program: first_program, frames: [Frame { function }] }
  safepoints.run_thread(name, machine, interpret)
}

fn ask(heading: Str, question: Question) {
  Console.print("{heading}:")
  for reply in Outside<Machine>.ask_all(question).sorted_by(reply => reply.thread.name[..]) {
    note = if reply.on_behalf { " (answered on its behalf)" } else { "" }
    Console.print("  {reply.thread.name}: {reply.answer}{note}")
  }
}

fn debug() {
  // This gives the threads time to get going.
  while tasks.sleep(20ms) is :woke and safepoints.threads<Machine>().size < 3 {}

  ask("Their stacks", :backtrace)

  ann = safepoints.threads<Machine>().first_where(thread => thread.name == "ann")?.id
    else panic("ann runs until her code is replaced")

  Outside<Machine>.suspend(ann, () => {
    ask("Their counts, with ann suspended", :count)
    _ = tasks.sleep(50ms)
    ask("And 50 ms later", :count)
  })

  report = Outside<Machine>.stop_all((edit stopped) => {
    for edit thread in stopped { thread.state.program[:step] = [:halt] }
  })

  Console.print("Replaced `step` with one that halts: {report}")
}

fn main() {
  with Safepoints, Departures = Coordinator<Machine>.new() {
    cores.each(4, core => match core {
      0 => debug()
      1 => start("ann", :spin)
      2 => start("bo", :spin)
      else => start("cy", :doze)
    })
  }

  Console.print("Every thread has halted.")
}
