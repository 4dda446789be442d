// The command line. Only this module touches files and streams.
import cli
import io
import system
import ./backward/ancestors { Ancestors, ancestors }
import ./backward/enumeration { Enumeration, comes_before }
import ./compile { compile }
import ./listing { listing }
import ./machine { Machine, combine, descendant, one_after_another }
import ./machine_file { signature }
import ./notation { Mistake }
import ./proto { Proto, is_allowed }
import ./rule { applied_in_order }
import ./spelling { AnyWord, Sound, Word }

// Compiles sound changes into state machines, and runs words through them in either direction.
type Command =
  | compile(rules: cli.File, Output)  // compile rules such as p > b / a _ a
  | combine(machines: Files, Output)  // join machines, with the earliest first
  | forward(machine: cli.File, words: List<Text>)  // print each word's descendant
  | backward(machine: cli.File, word: Text, Search)  // list a word's possible ancestors
  | fits(proto: cli.File, words: List<Text>)  // say whether a proto-language allows each word
  | show(machine: cli.File)  // print a machine's tables

type Files = List<cli.File> where it.size > 0

data Output {
  out: cli.File,  // the machine file to write
}

data Search {
  max_length: Size,  // the most sounds that an ancestor may have
  proto: cli.File?,  // list only those that fit this description of the proto-language
}

Command is cli.Cli
Search is cli.Cli { max_length as "-n --max-length N", proto as "--proto PROTO" }
Output is cli.Cli { out as "-o --out FILE" }

// Something is wrong with what the user gave. An excerpt is printed below the message.
data Refusal { message: Text, excerpt: Text? = none }

// No ordinary file is written over unless it was just found to be empty, or to begin as a machine
// does. There's no other way to change a file.
claim never uses files except [files.read, io.save_or_print]

claim before io.save_or_print(out, _) {
  last io.stat(path) returned found
    and out == some(path)
    and if found is some(stat) and stat.kind is :file and stat.size > 0 {
      last io.open(opened) returned _
        and opened == path
        and last io.File.read_exact(_, at, _) returned some(start)
        and at == 0
        and start == "SCMF".bytes
    }
}

fn main() -> u8 {
  command = cli.read<Command>("soundchange") catch e { return cli.report(e) }
  run(command) catch e {
    refusal = match e {
      Refusal(refusal) => refusal
      io.Error(error) => Refusal { message: error.unquoted() }
    }

    Log.line("soundchange: {system.unquoted_line(refusal.message)}")
    if refusal.excerpt is some(excerpt) { io.print_error(excerpt) }
    return 1
  }

  0
}

fn run(command: Command) {
  // The search is for the word and the length that were asked for, and has a description just if
  // one was named.
  claim before print_ancestors(_, word, max_length, proto) {
    command is :backward(_, text, search)
      and spelling.parse_word(text) == word
      and max_length == search.max_length
      and (proto is none) == (search.proto is none)
  }

  match command {
    :compile(rules, output) => compile_file(rules, output.out.path())
    :combine(files, output) => combine_files(files, output.out.path())
    :forward(file, []) => {
      machine = load(file)
      answer_input(word => print_descendant(machine, word))
    }
    :forward(file, words) => print_descendants(load(file), words)
    :backward(file, word, search) => {
      machine = load(file)
      proto = search.proto.map(named => load_proto(named))
      print_ancestors(machine, parse_word(word), search.max_length, proto)
    }
    :fits(file, []) => {
      proto = load_proto(file)
      answer_input(word => print_verdict(proto, word))
    }
    :fits(file, words) => print_verdicts(load_proto(file), words)
    :show(file) => print_tables(load(file))
  }
}

fn compile_file(file: cli.File, out: Path) {
  // It doesn't succeed without saving.
  claim if succeeds { save returned _ }

  // The rules are read from all of the file's text.
  claim before notation.parse(parsed) { last io.read_text returned text and parsed == text }

  // What's saved does what the rules that were read say.
  claim before save(machine, _) {
    last notation.parse returned rules and every word: AnyWord {
      descendant(machine.transducers, word.sounds) == applied_in_order(rules, word.sounds)
    }
  }

  refuse_to_overwrite(file, out)
  text = io.read_text(file.path())
  rules = notation.parse(text) catch mistake { fail refusal_of(mistake, file) }
  save(compile(rules), out)
}

fn refusal_of(mistake: Mistake, file: cli.File) -> Refusal {
  Refusal {
    message: "{file.text()}:{mistake.line_number}: {mistake.message}",
    excerpt: mistake.excerpt(),
  }
}

fn combine_files(files: [cli.File], out: Path) {
  // It doesn't succeed without saving.
  claim if succeeds { save returned _ }

  // The files are loaded in the order that they were named.
  claim before load(file) {
    files.get(load.calls.size) is some(next) and identical(file, next)
  }

  // What's saved gives the same result as the machines that were loaded, one after another.
  claim before save(combined, _) {
    load.calls.size == files.size and every word: Word {
      descendant(combined.transducers, word)
        == one_after_another(load.calls.filter_map(call => call.result), word)
    }
  }

  for file in files { refuse_to_overwrite(file, out) }
  var machines = List<Machine>()
  for at, file in files {
    invariant load.calls.size == at
      and identical(machines, load.calls.filter_map(call => call.result))

    machines.push(load(file))
  }

  save(combine(machines), out)
}

fn print_descendants(machine: Machine, words: [Text]) {
  // Line i is the descendant of word i, and every word gets its line.
  claim before Console.print(line) {
    words.get(Console.print.calls.size) is some(text)
      and spelling.parse_word(line) == descendant(machine.transducers, spelling.parse_word(text))
  }

  claim if succeeds { Console.print.calls.size == words.size }

  for at, word in words.map(text => parse_word(text)) {
    invariant Console.print.calls.size == at

    print_descendant(machine, word)
  }
}

// A blank line stays blank, so that the output lines up with the input.
fn answer_input(print_answer: fn([Sound])) {
  io.each_stdin_line(line => {
    text = line.trim().utf8() else fail Refusal { message: "standard input isn't UTF-8" }
    if text.is_empty() { Console.print("") } else { print_answer(parse_word(text)) }
  })
}

fn print_descendant(machine: Machine, word: [Sound]) {
  claim Console.print.calls.size == 1
  claim before Console.print(line) {
    spelling.parse_word(line) == descendant(machine.transducers, word)
  }

  print_word(machine.run(word))
}

fn print_verdicts(proto: Proto, words: [Text]) {
  // Verdict i is on word i, and every word gets one.
  claim before print_verdict(judge, word) {
    identical(judge, proto)
      and words.get(print_verdict.calls.size) is some(text)
      and word == spelling.parse_word(text)
  }

  claim if succeeds { print_verdict.calls.size == words.size }

  for word in words.map(text => parse_word(text)) { print_verdict(proto, word) }
}

fn print_verdict(proto: Proto, word: [Sound]) {
  Console.print("{spelling.spell(word)}: {proto.verdict(word).message()}")
}

// Whether it's an ancestor of the word, and fits the description if there is one.
spec fn is_sought(other: [Sound], machine: Machine, word: [Sound], proto: Proto?) -> Bool {
  descendant(machine.transducers, other) == word and is_allowed(proto, other)
}

fn print_ancestors(machine: Machine, word: [Sound], max_length: Size, proto: Proto?) {
  // Each line that's printed, if it's typed back in and run forward, produces the word.
  claim before Console.print(line) {
    descendant(machine.transducers, spelling.parse_word(line)) == word
  }

  // And it fits.
  claim before Console.print(line) { is_allowed(proto, spelling.parse_word(line)) }

  // Each ancestor is one line, and nothing else is printed.
  claim Console.print.calls.size == print_ancestor.calls.size

  // No ancestor that fits and is within the length is left out.
  claim every other: AnyWord {
    if is_sought(other.sounds, machine, word, proto) and other.sounds.size <= max_length {
      any print_ancestor(ancestor: listed) returned _ { listed == other.sounds }
    }
  }

  // They're in order, so none is listed twice.
  claim before print_ancestor(ancestor: listed) {
    every print_ancestor(ancestor: earlier) returned _ { comes_before(earlier, listed) }
  }

  // What a note says is true. If longer ancestors were looked for, a note that's true is given.
  spec has_longer = any other: AnyWord {
    is_sought(other.sounds, machine, word, proto) and other.sounds.size > max_length
  }

  spec has_none = every other: AnyWord { not is_sought(other.sounds, machine, word, proto) }
  claim (note_longer_ancestors called) == (has_longer and note_not_looked_for never called)
  claim (note_no_ancestors called) == (has_none and note_not_looked_for never called)

  Ancestors { words, has_every_length } = ancestors(machine, word, max_length, proto)
  var found = Enumeration(words, max_length), has_any = false
  spec all = found
  while found.next() is some(ancestor) {
    invariant every other: AnyWord {
      all.has_left(other.sounds)
        == (found.has_left(other.sounds)
          or any print_ancestor(ancestor: listed) returned _ { listed == other.sounds })
    }

    invariant every other: AnyWord {
      if found.has_left(other.sounds) {
        every print_ancestor(ancestor: earlier) returned _ { comes_before(earlier, other.sounds) }
      }
    }

    invariant has_any == (print_ancestor called)

    has_any = true
    print_ancestor(ancestor, machine, word, max_length)
  }

  if found.has_longer() {
    note_longer_ancestors(max_length)
  } else if not has_every_length {
    note_not_looked_for()
  } else if not has_any {
    note_no_ancestors(proto)
  }
}

fn note_longer_ancestors(max_length: Size) {
  Log.line("soundchange: there are ancestors longer than {max_length}, which aren't listed")
}

fn note_not_looked_for() { Log.line("soundchange: longer ancestors weren't looked for") }

fn note_no_ancestors(proto: Proto?) {
  if proto is none {
    Log.line("soundchange: this word has no ancestors of any length")
  } else {
    Log.line("soundchange: this word has no ancestors that fit")
  }
}

fn print_ancestor(ancestor: [Sound], machine: Machine, word: [Sound], max_length: Size) {
  // Every ancestor that's listed produces the word when it's run forward, and none is too long.
  proved require descendant(machine.transducers, ancestor) == word
  proved require ancestor.size <= max_length
  claim before Console.print(line) { spelling.parse_word(line) == ancestor }

  print_word(ancestor)
}

fn print_word(word: [Sound]) {
  // It prints one line, which gives the same sounds when it's typed back in.
  claim Console.print.calls.size == 1
  claim before Console.print(line) { spelling.parse_word(line) == word }

  Console.print(spelling.spell(word))
}

fn print_tables(machine: Machine) { io.with_stdout(add => add(listing(machine))) }

fn parse_word(text: Str) -> Word {
  claim if succeeds { result == spelling.parse_word(text) }

  spelling.parse_word(text) catch e {
    fail Refusal { message: "in the word \"{text}\": {e.message}" }
  }
}

fn refuse_to_overwrite(input: cli.File, out: Path) {
  if io.is_same_file(input.path(), out) {
    fail Refusal { message: "{input.text()}: the output would overwrite this input" }
  }
}

fn load(file: cli.File) -> Machine {
  // The machine is just what the bytes that were read decode to, so a damaged file gives none.
  claim if succeeds {
    last io.read returned contents and identical(result, machine_file.decode(contents))
  }

  contents = io.read(file.path())
  machine_file.decode(contents) catch defect {
    fail Refusal { message: "{file.text()}: {defect.message}" }
  }
}

fn load_proto(file: cli.File) -> Proto {
  text = io.read_text(file.path())
  proto = notation.parse_proto(text) catch mistake { fail refusal_of(mistake, file) }
  proto else fail Refusal { message: "{file.text()}: it has no syllable: or never: line" }
}

fn save(machine: Machine, out: Path) {
  // The bytes that are made for the file read back as this machine.
  claim if succeeds {
    last machine_file.encode returned contents and identical(machine_file.decode(contents), machine)
  }

  contents = machine_file.encode(machine)
  if not may_replace(out) {
    fail Refusal { message: "{out.display()}: not a machine file, so -o won't replace it" }
  }

  io.save_or_print(out, add => add(contents))
}

// Only an ordinary file is read, since reading a pipe or a terminal would wait, or take its input.
fn may_replace(out: Path) -> Bool {
  stat = io.stat(out) else return true
  if stat.kind is not :file or stat.size == 0 { return true }
  io.open(out).read_exact(0, signature.size) is some(start) and start == signature.bytes
}
