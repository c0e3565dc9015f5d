// A check that the built server can give the account of one clause of the largest texts.
import random
import ./client { expect_clause_summary, join, negotiate, random_marks, start }

fn main() {
  server = start()
  (ann, bo) = (join("ann"), join("bo"))

  // The most lines in the most clauses each, which all pass to a new number with their parent.
  deep = ".1.1.1.1.1.1.1.1.1. (a)(i)(A)(I) Terms\n"
    + List.filled_by(19_999, i => "(1) Goods of lot{i}").join("\n")
  nested = negotiate(ann, bo, "1{deep}", "2{deep}", [])
  expect_clause_summary(bo, nested, "2.1", "1 change in clause 2.1, 1 undeclared.")

  // The most clauses that take one number, and the most changes to read.
  merged = negotiate(
    ann,
    bo,
    List.filled_by(20_000, i => "{i % 999 + 1}. Lot{i} is ${i}.").join("\n"),
    List.filled_by(20_000, i => "1. Lot{i} is ${i + 1}.").join("\n"),
    [],
  )
  expect_clause_summary(bo, merged, "1", "39,979 changes in clause 1, 39,979 undeclared.")

  // The longest article, whose clauses count past 999 and all leave it for a new one.
  counted = List.filled_by(19_998, i => "{i + 1}.1 $5 for lot{i}").join("\n")
  parted =
    negotiate(ann, bo, "Article I - Fees\n{counted}", "Article I - Fees\nArticle II\n{counted}", [])
  expect_clause_summary(bo, parted, "I", "1 change in clause I, 1 undeclared.")
  expect_clause_summary(bo, parted, "19998.1", "No changes in clause 19998.1.")

  // The most words, and so the most memory.
  var rng = random.new(1)
  (first, second) = ("1. A\n2. {random_marks(edit rng)}", "1. A\n2. {random_marks(edit rng)}")
  scrambled = negotiate(ann, bo, first[..500_000], second[..500_000], [])
  expect_clause_summary(bo, scrambled, "1", "No changes in clause 1.")

  client.stop(server)
}
