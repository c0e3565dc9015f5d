// A check of the built server, for what a simulation can't show: real sockets and files, and speed.
import error
import exec
import random
import ./client {
  Declaration, Replacement, expect_summary, join, negotiate, random_marks, release, script_of,
  start,
}

fn in_marks(number: Int) -> Text { number.to_radix(2, 22).replace("0", ",").replace("1", ";") }

// 400 clauses of 49 items each, whose letters start this far after (a).
fn lettered(skipped: Int) -> Text {
  List
    .filled_by(20_000, line => {
      if line % 50 == 0 { return "{line / 50 + 1}. Terms" }
      at = line % 50 - 1 + skipped
      "({"abcdefghijklmnopqrstuvwxyz"[at % 26..at % 26 + 1].repeat(at / 26 + 1)}) Goods of lot{line}"
    })
    .join("\n")
}

fn main() {
  var server = start()
  (ann, bo) = (join("ann"), join("bo"))

  // The largest text: 20,000 lines and 500,000 bytes.
  longest = List.filled_by(20_000, i => "Seller ships lot {i.zero_pad(6)}.").join("\n") + "\r"
  renaming = Replacement { before: "Seller", after: "Vendor", everywhere: true }
  renamed = negotiate(
    ann,
    bo,
    longest,
    longest.replace("Seller", "Vendor").replace("012345", "999999"),
    [:replace(renaming)],
  )

  // The longest list of declarations, made to fit almost anywhere.
  crafted = List.filled_by(500, i => Declaration.replace(Replacement {
    before: "a ".repeat(i + 1),
    after: "b",
  }))

  repetitive = negotiate(ann, bo, "a ".repeat(250_000), "a b ".repeat(125_000), crafted)

  // Thousands of different replacements of one word.
  scattered = negotiate(
    ann,
    bo,
    List.filled_by(16_000, i => "k{i} the m{i} n{i}").join("\n"),
    List.filled_by(16_000, i => "k{i} w{i / 2} m{i} n{i}").join("\n"),
    [],
  )

  // The longest list of references, with every other one changed.
  citing = "Sections " + "1, 2, ".repeat(83_000)
  cited = negotiate(ann, bo, citing, citing.replace("2", "3"), [])

  // The most lines that share labels, each with a measure after a singular.
  sharing = "1.1(a)(i)A.(A)Clause 5%.\n".repeat(19_999)
  nested = negotiate(ann, bo, sharing, sharing.replace("5", "6"), [])

  // The longest run in which each clause is as close to its neighbor, under many new clauses.
  stepped = negotiate(
    ann,
    bo,
    List.filled_by(17_000, i => "k{i} is at m{i}").join("\n"),
    "New.\n".repeat(3_000) + List.filled_by(17_000, i => "k{i} is at m{i + 1}").join("\n"),
    [],
  )

  // The most like clauses, each with its neighbor's figure.
  repriced = negotiate(
    ann,
    bo,
    List.filled_by(20_000, i => "3(a) Rent is ${i}.").join("\n"),
    List.filled_by(20_000, i => "3(a) Rent is ${i + 1}.").join("\n"),
    [],
  )

  // Thousands of phrases to search for, in a text that has nothing but their words.
  searched = negotiate(
    ann,
    bo,
    List.filled_by(9_000, i => "{i} {in_marks(i)}!!{in_marks(i)}").join("\n"),
    List.filled_by(9_000, i => "{i} x!!x\n").join("")
      + "A new clause "
      + ",".repeat(200_000)
      + ";".repeat(200_000),
    [],
  )

  // The longest search for a phrase that's nearly everywhere, with its punctuation and without.
  (phrase, padding) = ("{"a,b,".repeat(199)}b,b", List.filled_by(900, i => "w{i}").join(" "))
  twice = "Buyer {padding} # now\nSeller {padding} # late\n{"a,b,".repeat(120_000)}"
  nearly = negotiate(ann, bo, twice.replace("#", phrase), twice.replace("#", "Fee"), [])

  // The most units, each as far from its number as it can be, and the longest lists past (z).
  weighing = "1 cu cu cu cu cu cu cu m ".repeat(20_000)
  weighed = negotiate(ann, bo, weighing, weighing.replace("cu", "sq"), [])
  relettered = negotiate(ann, bo, lettered(0), lettered(1), [])

  // The longest search for a disguised word.
  disguised = negotiate(ann, bo, "Terms", "α".repeat(250_000), [])
  release(ann, disguised, "{citing}S\u{435}ller", []) catch error.Error(refusal) {
    if refusal.code != "422" { fail refusal }
  }

  // The most words and changes, and so the most memory.
  var rng = random.new(1)
  scrambled = negotiate(ann, bo, random_marks(edit rng), random_marks(edit rng), [])

  // The releases are really on the disk.
  _ = exec.stop(server, :kill, 0s)
  server = start()
  expect_summary(bo, renamed, "2 changes, 1 undeclared.")
  expect_summary(bo, repetitive, "1 change, 1 undeclared.")
  expect_summary(bo, scattered, "8,000 changes, 8,000 undeclared.")
  expect_summary(bo, cited, "1 change, 1 undeclared.")
  expect_summary(bo, nested, "1 change, 1 undeclared.")
  expect_summary(bo, stepped, "20,000 changes, 20,000 undeclared.")
  expect_summary(bo, repriced, "20,000 changes, 20,000 undeclared.")
  expect_summary(bo, searched, "9,001 changes, 9,001 undeclared.", "may still appear.")
  expect_summary(bo, nearly, "1 change, 1 undeclared.", "everywhere, 2 times.")
  expect_summary(bo, weighed, "1 change, 1 undeclared.")
  expect_summary(bo, relettered, "1 change, 1 undeclared.")
  if script_of(bo, disguised)[0] != "Version 2, compared with version 1." {
    panic("a disguised word was released")
  }

  if script_of(bo, scrambled).last() != "End of changes." { panic("the account is cut short") }

  client.stop(server)
}
