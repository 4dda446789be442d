// These tests run the real main on a simulated machine.
import server/scenarios {
  CommandResult, check_all_or_nothing, check_concurrent, read_file, read_file_bytes, run_command,
  write_file,
}
import ./older_files

// Each scene starts with two students' rules, already compiled.
fn with_class(scene: fn()) {
  files: [(Str, [u8])] = [
    ("ana.rules", "V = a e i o u\np > b / V _ V\n"),
    ("ben.rules", "b > v\ne > 0 / _ #\n"),
  ]

  scenarios.run(main, autostart: false, files: files, () => {
    expect run_command("compile ana.rules -o ana.scm") == CommandResult {}
    expect run_command("compile ben.rules -o ben.scm") == CommandResult {}
    scene()
  })
}

fn printed(stdout: Str) -> CommandResult { CommandResult { stdout } }

fn noted(stdout: Str, note: Str) -> CommandResult {
  CommandResult { stdout, stderr: "soundchange: {note}\n" }
}

fn refused(message: Str) -> CommandResult {
  CommandResult { exit_code: 1, stderr: "soundchange: {message}\n" }
}

test "forward prints a descendant for each word or line" with scenarios {
  with_class(() => {
    expect run_command("forward ana.scm lupe pater") == printed("lube\npater\n")
    expect run_command("forward ben.scm", input: "be\r\n\n e \n[ch]ab")
      == printed("v\n\n∅\n[ch]av\n")
  })
}

test "forward stops at the first wrong line" with scenarios {
  with_class(() => {
    result = run_command("forward ana.scm", input: "apa\na*\nupu\n")
    expect result == CommandResult {
      ..refused(`in the word "a*": expected a sound, but found '*'`),
      stdout: "aba\n",
    }
  })
}

test "files combine in the order that they're named" with scenarios {
  with_class(() => {
    expect run_command("combine ana.scm ben.scm -o class.scm") == CommandResult {}
    expect run_command("forward class.scm lupe") == printed("luv\n")
    expect run_command("combine ben.scm ana.scm -o class.scm") == CommandResult {}
    expect run_command("forward class.scm lupe lupa") == printed("lup\nluba\n")
    expect run_command("combine ben.scm ana.scm ben.scm -o class.scm") == CommandResult {}
    expect run_command("forward class.scm lupe lupa") == printed("lup\nluva\n")
  })
}

test "backward lists ancestors, and says when that isn't all" with scenarios {
  with_class(() => {
    expect run_command("combine ana.scm ben.scm -o class.scm") == CommandResult {}
    everything = printed("lub\nluv\nlube\nlupe\nluve\n")
    expect run_command("backward class.scm luv -n 4") == everything
    expect run_command("backward class.scm luv --max-length 1000000000000") == everything
    expect run_command("backward class.scm luv -n 3")
      == noted("lub\nluv\n", "there are ancestors longer than 3, which aren't listed")

    expect run_command("backward class.scm lub -n 9")
      == noted("", "this word has no ancestors of any length")
    expect run_command("backward class.scm 0 -n 1") == printed("∅\ne\n")
    expect run_command("backward class.scm luv").exit_code == 2
    expect run_command("backward class.scm luv -n -1").exit_code == 2
  })
}

test "what backward prints can be run forward, even if its sounds could run together"
    with scenarios {
  with_class(() => {
    write_file("lossy.rules", "\{t s [ts] t͡s [t\u{361}] [ʰ] [\u{301}] [0] [V] [\u{ac00}] -} > 0")
    expect run_command("compile lossy.rules -o lossy.scm") == CommandResult {}
    listed = run_command("backward lossy.scm é -n 3").stdout
    count = 1 + 2 * 11 + 3 * 11 * 11
    expect listed.lines().size == count and Set.of(listed.lines()).size == count
    expect run_command("forward lossy.scm", input: listed) == printed("é\n".repeat(count))
    expect run_command("forward lossy.scm -- -é") == printed("é\n")
  })
}

test "show prints each rule's tables" with scenarios {
  with_class(() => {
    write_file("cy.rules", "0 > e / # _ s")
    expect run_command("compile cy.rules -o cy.scm") == CommandResult {}
    expect run_command("show cy.scm") == printed("""
      Rule 1, right to left
      state  hint  e   s   *
      0      0     →0  →1  →0
      1      1     →0  →1  →0

      Rule 1, left to right
      state  hint  e     s     *     #
      0      0     e→1   s→1   *→1   ∅
      0      1     ee→1  es→1  e*→1  ∅
      1      0     e→1   s→1   *→1   ∅
      1      1     e→1   s→1   *→1   ∅

      """)
  })
}

test "a rule with no environment has one state, and leaves no word with its target" with scenarios {
  with_class(() => {
    write_file("p.rules", "p > b\n")
    expect run_command("compile p.rules -o p.scm") == CommandResult {}
    expect run_command("combine p.scm p.scm -o p.scm")
      == refused("p.scm: the output would overwrite this input")
    expect run_command("show p.scm") == printed("""
      Rule 1, right to left
      state  hint  p   b   *
      0      0     →1  →0  →0
      1      1     →1  →0  →0

      Rule 1, left to right
      state  hint  p    b    *    #
      0      0     p→0  b→0  *→0  ∅
      0      1     b→0  b→0  *→0  ∅

      """)

    expect run_command("backward p.scm pa -n 3")
      == noted("", "this word has no ancestors of any length")
  })
}

test "rules apply in order, each with the classes above it and all at once" with scenarios {
  with_class(() => {
    write_file(
      "order.rules",
      """
        V = a
        p > b / V _
        V = V i
        t > d / V _
        a a > o
        i > j / j _
        e > 0 / _ #
        """,
    )

    expect run_command("compile order.rules -o order.scm") == CommandResult {}
    input = "apipatit\r\naaa\n\njii\ne\n[ch]áp\nRoma\nap\n"
    expect run_command("forward order.scm", input: input) == CommandResult {
      ..refused(`in the word "Roma": expected a sound, but found the capital R`),
      stdout: "abipadid\noa\n\njji\n∅\n[ch]áp\n",
    }

    expect run_command("backward order.scm 0 --max-length 3") == printed("∅\ne\n")
    without_length = run_command("backward order.scm oa")
    expect without_length.exit_code == 2 and without_length.stdout == ""
  })
}

test "a mistake in the rules is pointed out, and the old machine is kept" with scenarios {
  with_class(() => {
    before = read_file_bytes("ana.scm")
    write_file("bad.rules", "p > b\né >\te / V _\n")
    expect run_command("compile bad.rules -o ana.scm")
      == refused("bad.rules:2: no class V is defined above this line\n  é > e / V _\n          ^")
    expect read_file_bytes("ana.scm") == before
  })
}

test "a line that's quoted from a file can't control the terminal" with scenarios {
  with_class(() => {
    write_file("hiding.rules", "p > * // \u{1b}[8m")
    expect run_command("compile hiding.rules -o hiding.scm")
      == refused("hiding.rules:1: expected a sound, but found '*'\n  p > * // \u{fffd}[8m\n      ^")
  })
}

test "an invisible mark is refused, and isn't compiled into a file that can't be read"
    with scenarios {
  with_class(() => {
    write_file("pasted.rules", "a\u{fe0f} > b")
    result = run_command("compile pasted.rules -o pasted.scm")
    expect result.exit_code == 1 and result.stderr.contains("found U+FE0F")
    expect read_file_bytes("pasted.scm") is none
  })
}

test "an input is never overwritten" with scenarios {
  with_class(() => {
    expect run_command("compile ben.rules -o ./ben.rules")
      == refused("ben.rules: the output would overwrite this input")
    expect read_file("ben.rules") == "b > v\ne > 0 / _ #\n"
    expect run_command("combine ana.scm ben.scm -o ben.scm")
      == refused("ben.scm: the output would overwrite this input")
  })
}

test "another student's rules are never overwritten" with scenarios {
  with_class(() => {
    expect run_command("compile ana.rules -o ben.rules")
      == refused("ben.rules: not a machine file, so -o won't replace it")
    expect read_file("ben.rules") == "b > v\ne > 0 / _ #\n"
  })
}

// With any bytes after it, such a start makes a damaged machine or something that's nearly one.
type SignatureSize = Size where it <= 4

test "whatever a file holds, -o replaces it just if it's empty or begins as a machine does" (
  size: SignatureSize,
  rest: List<u8>,
) with scenarios {
  contents = concat(["SCMF".first_bytes(size), rest])
  with_class(() => {
    for command in ["compile ana.rules", "combine ana.scm"] {
      write_file("out", contents)
      result = run_command("{command} -o out")
      if contents.is_empty() or contents.starts_with("SCMF") {
        expect result == CommandResult {} and read_file_bytes("out") == read_file_bytes("ana.scm")
      } else {
        expect result == refused("out: not a machine file, so -o won't replace it")
        expect read_file_bytes("out") == contents
      }
    }
  })
}

test "wrong files, words and arguments are refused" with scenarios {
  with_class(() => {
    expect run_command("forward lost.scm a") == refused("lost.scm: no such file or folder")
    expect run_command("combine ana.scm ben.rules -o class.scm")
      == refused("ben.rules: not a machine file. A file of rules has to be compiled first")
    expect run_command("forward ana.scm apa Roma")
      == refused(`in the word "Roma": expected a sound, but found the capital R`)
    expect run_command("forward ana.scm", input: [0xff]) == refused("standard input isn't UTF-8")
    expect run_command("compile ana.rules").exit_code == 2
    expect run_command("combine -o class.scm").exit_code == 2
  })
}

test "whatever fails, a machine file is the old one or the new one" with scenarios {
  with_class(() => check_all_or_nothing("compile ben.rules -o ana.scm", reads: [
    "forward ana.scm lupe",
  ]))
}

test "a file can be used or written while another run replaces it" with scenarios {
  other = each("forward ana.scm lupe", "compile ana.rules -o ana.scm")
  with_class(() => check_concurrent("combine ben.scm -o ana.scm", other))
}

test "a swap, a feature or a wildcard is pointed out, and no file is written" with scenarios {
  (rule, column, advice) = each(
    ("V C > C V / _ #", 6, "position"),
    ("[-voice] > [+voice] / V _ V", 0, "feature"),
    ("a > e / _ C+ i", 11, "wildcard"),
    ("a > e / _ ... i", 10, "wildcard"),
  )

  with_class(() => {
    write_file("a.rules", "V = a e i o u\nC = p t k s n\n{rule}\n")
    result = run_command("compile a.rules -o a.scm")
    expect result.exit_code == 1 and result.stdout == "" and result.stderr.contains(advice)
    expect result.stderr.starts_with("soundchange: a.rules:3: ")
    expect result.stderr.ends_with("\n  {rule}\n  {" ".repeat(column)}^\n")
    expect read_file_bytes("a.scm") is none
  })
}

test "rules that only look like swaps or wildcards still apply" with scenarios {
  with_class(() => {
    write_file(
      "ok.rules",
      """
        V = a e i o
        Voiced = b d
        Voiceless = p t
        C = p t b d
        Voiced Voiceless > Voiceless Voiceless
        a > e / _ C + i
        ? > 0 / _ #
        C r > 2 1
        o > u / _.C
        a+i > e
        """,
    )

    expect run_command("compile ok.rules -o ok.scm") == CommandResult {}
    expect run_command("forward ok.scm abta at+i ati pa? adra o.ta pa+i")
      == printed("apta\net+i\nati\npa\narda\nu.ta\npe\n")
  })
}

test "rules that only look like subtractions or numbered swaps still apply" with scenarios {
  harmony = ["e", "i", "ɛ", "ø", "y", "j"].map(sound => "{sound} {"(X) ".repeat(10)}_").join(", ")
  with_class(() => {
    write_file(
      "good.rules",
      """
        V = a e i o u ɛ ɔ y ø ə ã ɛ̃ ɔ̃
        C = p t k b d g f v s z ʃ ʒ m n ɲ l r j w ð θ β ɣ t͡s t͡ʃ d͡ʒ ʎ
        X = V C
        Edge = + - .
        C1 = C
        C2 = C
        \{a o u} > \{e ø y} / {harmony}
        C1 C2 > 2 1 / _ #
        C1 ɔ > C1 ə
        a > e / _ C - i
        h > 0 / \{C -} _, _ \{- C}
        Edge > 0
        """,
    )

    write_file("empty.scm", "")
    expect run_command("compile good.rules -o empty.scm") == CommandResult {}
    expect run_command("forward empty.scm pitaka putaki jatatatatata jtatatatatata ask tɔ")
      == printed("piteke\nputaki\njetetetetete\njteteteteteta\naks\ntə\n")
    expect run_command("forward empty.scm at-i a-ha ahta aha a+a.a")
      == printed("eti\naa\nata\naha\naaa\n")
  })
}

test "a file that was saved with a feature or a wildcard for a sound still runs" with scenarios {
  with_class(() => {
    write_file("old.scm", older_files.feature_to_wildcard)
    expect run_command("forward old.scm a[+v]") == printed("a…\n")
    expect run_command("backward old.scm … -n 1") == printed("[+v]\n…\n")
  })
}

// ## Describing the proto-language

const latin_proto: [u8] = embed "../examples/latin.proto"

test "fits gives each word's first reason" with scenarios {
  with_class(() => {
    write_file("latin.proto", latin_proto)
    expect run_command("fits latin.proto lupum skolam askra anstra lhupu amta atlap pta fɔkθ 0")
      == printed("""
        lupum: fits
        skolam: fits
        askra: fits
        anstra: doesn't divide into syllables
        lhupu: ruled out by line 10
        amta: ruled out by line 12
        atlap: ruled out by line 8
        pta: doesn't divide into syllables
        fɔkθ: no syllable has ɔ
        ∅: doesn't divide into syllables

        """)

    expect run_command("fits latin.proto [kʷ][a] a[ch] e\u{301}")
      == printed("kʷa: fits\na[ch]: no syllable has [ch]\né: no syllable has é\n")
  })
}

test "fits reads words as forward does" with scenarios {
  with_class(() => {
    write_file(
      "only.proto",
      """
        // No syllables, so any sounds will do.

        Stop = p t k
        never: # ŋ
        never: Stop (r) Stop #
        """,
    )

    expect run_command("fits only.proto", input: "ŋa\naŋ\n\naprt\napt\napta\nŋakt\n0\n")
      == printed("""
        ŋa: ruled out by line 4
        aŋ: fits

        aprt: ruled out by line 5
        apt: ruled out by line 5
        apta: fits
        ŋakt: ruled out by line 4
        ∅: fits

        """)

    wrong = refused(`in the word "a*": expected a sound, but found '*'`)
    expect run_command("fits only.proto pa a* ta") == wrong
    expect run_command("fits only.proto", input: " pa \r\na*\nta\n")
      == CommandResult { ..wrong, stdout: "pa: fits\n" }
    expect run_command("fits only.proto -- -a") == printed("-a: fits\n")
  })
}

test "a wrong description is pointed out, and no words are printed" with scenarios {
  command =
    each("fits bad.proto pa", "fits bad.proto", "backward ana.scm pa -n 2 --proto bad.proto")
  with_class(() => {
    expect run_command(command, input: "pa\n") == refused("bad.proto: no such file or folder")
    write_file("bad.proto", "V = a i\nC = p t\nsyllable: C V\nsyllable: (C) (V) #\n")
    expect run_command(command, input: "pa\n") == refused("""
      bad.proto:4: expected at least one sound that isn't optional
        syllable: (C) (V) #
                  ^
      """)

    write_file("bad.proto", "V = a i\n// never: V V\n")
    expect run_command(command, input: "pa\n")
      == refused("bad.proto: it has no syllable: or never: line")
  })
}

const latin_rules: [u8] = embed "../examples/vulgar-latin.rules"
const spanish_rules: [u8] = embed "../examples/spanish.rules"

test "backward lists just the ancestors that are shaped like Latin" with scenarios {
  with_class(() => {
    write_file("latin.proto", latin_proto)
    write_file("class.rules", concat([latin_rules, spanish_rules]))
    expect run_command("compile class.rules -o class.scm") == CommandResult {}
    expect run_command("backward class.scm not͡ʃe -n 5 --proto latin.proto") == noted(
      "nokte\nnokteː\nnokti\nnoːkte\nnoːkteː\nnoːkti\nnukte\nnukteː\nnukti\n",
      "there are ancestors longer than 5, which aren't listed",
    )

    expect run_command("backward class.scm pat -n 4 --proto latin.proto")
      == noted("", "this word has no ancestors that fit")
  })
}

test "the notes speak only of ancestors that fit" with scenarios {
  with_class(() => {
    // The word has endless ancestors, and doesn't fit itself. Nor does the form between the rules.
    write_file("cy.rules", "h > 0\nt > d")
    write_file("cy.proto", "syllable: # t a h (h) #")
    expect run_command("compile cy.rules -o cy.scm") == CommandResult {}
    backward = "backward cy.scm --proto cy.proto"
    expect run_command("{backward} da -n 2")
      == noted("", "there are ancestors longer than 2, which aren't listed")
    expect run_command("{backward} da -n 3")
      == noted("tah\n", "there are ancestors longer than 3, which aren't listed")
    expect run_command("{backward} da -n 4") == printed("tah\ntahh\n")
    expect run_command("{backward} da -n 1000000000000") == printed("tah\ntahh\n")
    expect run_command("{backward} ad -n 4") == noted("", "this word has no ancestors that fit")
    expect run_command("{backward} ta -n 4") == noted("", "this word has no ancestors that fit")

    write_file("cy.proto", "never: h h")
    expect run_command("{backward} 0 -n 9") == printed("∅\nh\n")
    expect run_command("{backward} ʘ -n 9") == printed("ʘ\nhʘ\nʘh\nhʘh\n")
  })
}

// ## IPA ɡ and keyboard g

test "ɡ and g are one sound in rules, words and descriptions" with scenarios {
  with_class(() => {
    write_file("first.rules", "V = a i\n\{k kʷ} > \{ɡ ɡʷ} / V _ V\n")
    write_file("second.rules", "ɡ > g\ng > ɣ / a _ a\n\{g ɡ} > k / _ #\n")
    write_file("ipa.proto", "syllable: (\{ɡ k}) \{a i}\nnever: # g i\n")
    expect run_command("compile first.rules -o first.scm") == CommandResult {}
    expect run_command("compile second.rules -o second.scm") == CommandResult {}
    expect run_command("combine first.scm second.scm -o both.scm") == CommandResult {}
    expect run_command("forward both.scm aka aɡa aki akʷa aɡ aŋ͡ɡa [ɡh]a aɢa aɠa ɑga")
      == printed("aɣa\naɣa\nagi\nagʷa\nak\naŋ͡ga\n[gh]a\naɢa\naɠa\nɑga\n")
    expect run_command("backward both.scm aɣa -n 3") == printed("aga\naka\naɣa\n")
    expect run_command("backward both.scm aɡi -n 3 --proto ipa.proto") == printed("agi\naki\n")
    expect run_command("fits ipa.proto", input: "agi\naɡi\nɡia\naɡʷa\n")
      == printed("agi: fits\nagi: fits\ngia: ruled out by line 2\nagʷa: no syllable has gʷ\n")
  })
}

test "a quoted line or word keeps a ɡ that was typed" with scenarios {
  with_class(() => {
    write_file("bad.rules", "\{g ɡ} > \{k x}\n")
    expect run_command("compile bad.rules -o bad.scm")
      == refused("bad.rules:1: g can't become both k and x\n  \{g ɡ} > \{k x}\n          ^")
    expect run_command("forward ana.scm aɡ*")
      == refused(`in the word "aɡ*": expected a sound, but found '*'`)
  })
}

test "a file that was saved with ɡ is the one that its rules give now" with scenarios {
  (rules, saved) = each(
    ("ɡ\u{301} > [ɡh]", older_files.ipa_g_in_names),
    ("k > ɡ / a _ a\ng > ɣ / a _ a", older_files.each_g_in_its_own_rule),
  )

  with_class(() => {
    write_file("old.scm", saved)
    write_file("new.rules", rules)
    expect run_command("compile new.rules -o new.scm") == CommandResult {}
    expect run_command("forward old.scm aka aɡa ǵ") == run_command("forward new.scm aka aga ǵ")
    expect run_command("show old.scm") == run_command("show new.scm")
    expect run_command("combine old.scm -o again.scm") == CommandResult {}
    expect read_file_bytes("again.scm") == read_file_bytes("new.scm")
  })
}

test "a saved rule with both g and ɡ still runs, unless it gave them different results"
    with scenarios {
  with_class(() => {
    write_file("mend.scm", older_files.ipa_g_to_keyboard_g)
    write_file("clash.scm", older_files.clashing_gs)
    expect run_command("forward mend.scm aɡa aga") == printed("aga\naga\n")
    expect run_command("backward mend.scm aɡa -n 3") == printed("aga\n")
    expect run_command("forward clash.scm aga") == refused(
      "clash.scm: one of its rules changes g and ɡ in different ways, but they're now one sound. "
        + "Mend that rule, and compile it again"
    )
  })
}
