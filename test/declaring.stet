// A check that the built server can give an account of the largest runs of releases.
import ./client {
  Declaration, Quotation, Replacement, expect_summary, join, negotiate, release, start,
}

fn main() {
  server = start()
  (ann, bo) = (join("ann"), join("bo"))

  // The most declarations that an account checks: moves of clauses that all begin alike,
  // replacements that fit anywhere, and the longest quotations.
  alike = List.filled_by(20_000, i => "{",".repeat(17)}{i}")
  moves = List.filled(500, Declaration.move(Quotation { text: alike[0] }))
  reversed = negotiate(ann, bo, alike.join("\n"), alike.reversed().join("\n"), moves, times: 4)
  bare = List.filled(500, Declaration.replace(Replacement { before: "a", after: "b" }))
  fitting =
    negotiate(ann, bo, "a,,".repeat(166_000) + "a", "b,,".repeat(166_000) + "a", bare, times: 4)
  long = List.filled(500, Declaration.remove(Quotation { text: ",".repeat(1_000) }))
  quoted = negotiate(ann, bo, ",".repeat(500_000), ",".repeat(499_000) + ";", long, times: 4)

  // The most releases of the largest text, each declared and each revising the last.
  longest = List.filled_by(20_000, i => "Seller ships lot {i.zero_pad(6)}.").join("\n")
  renaming = Replacement { before: "Seller", after: "Vendor", everywhere: true }
  corrected = negotiate(ann, bo, longest, longest.replace("Seller", "Vendor"), [:replace(renaming)])
  var name = "Vendor"
  for next in ["Broker", "Lender", "Dealer", "Trader"] {
    step = Replacement { before: "{name} ships", after: "{next} ships", everywhere: true }
    release(ann, corrected, longest.replace("Seller", next), [:replace(step)])
    name = next
  }

  expect_summary(bo, reversed, "20,000 changes, 19,998 undeclared.")
  expect_summary(bo, fitting, "2 changes, 1 undeclared.")
  expect_summary(bo, quoted, "1 change, 1 undeclared.")
  expect_summary(bo, corrected, "1 change, none undeclared.", "everywhere, 20000 times.")
  client.stop(server)
}
