// The names that an account gives the clauses and sub-clauses where it found a change.
import ./helpers { heard }

// Where each change is said to be, when $10, $11 and $12 become $20, $21 and $22.
fn where_prices_rise(terms: Str) -> List<Text> {
  heard(terms, terms.replace("$1", "$2"))
    .map(line => copy line.cut(',').0.trim_prefix("Amount. In "))
}

const duties = "1. Duties\n(a) Seller shall:\n(i) ship goods;\n(b) Buyer shall:\n(i) pay $5;"

test "sub-clauses with the same label are told apart by their paths" {
  expect heard(duties, duties.replace("goods", "items").replace("$5", "$6")) == [
    "Amount. In clause 1(b)(i), “5” becomes “6”. It now reads “(i) pay $6;”.",
    "In clause 1(a)(i), “goods” becomes “items”. It now reads “(i) ship items;”.",
  ]

  longer = "{duties}\n(ii) sign."
  expect heard(duties, longer) == ["Clause 1(b)(ii) is new. It reads “(ii) sign.”"]
  expect heard(longer, duties) == ["The former clause 1(b)(ii) is removed. It read “(ii) sign.”"]
}

test "a path goes deeper and comes back" {
  fees = """
    4. Fees
    (a) Buyer pays:
    (i) for freight:
    (A) by rail, $10;
    (ii) for storage, $20;
    (b) Seller pays $30.
    """
  expect heard(fees, fees.replace("0", "5")).map(line => copy line.cut(',').0)
    == ["Amount. In clause 4(a)(i)(A)", "Amount. In clause 4(a)(ii)", "Amount. In clause 4(b)"]
}

test "the (i) after (h) is a letter" {
  costs = "2. Costs\n(g) rail costs $1;\n(h) road costs $2;\n(i) air costs $3;\n(j) sea costs $4."
  expect heard(costs, costs.replace("$3", "$9"))
    == ["Amount. In clause 2(i), “3” becomes “9”. It now reads “air costs $9;”."]
}

test "a label after its parent's heading joins the path" {
  terms = """
    Section 2.1 Payment. (a) Buyer shall pay:
    (i) a deposit of $10;
    (b) Seller shall refund $11 and:
    (i) a fee of $12.
    """
  expect where_prices_rise(terms) == ["clause 2.1(a)(i)", "clause 2.1(b)", "clause 2.1(b)(i)"]
}

test "a label directly after its parent's joins the path" {
  terms = """
    1. (a) Buyer shall pay:
    (i) a deposit of $10;
    (b)(i) Seller shall pay:
    (A) a fee of $11;
    (ii) Agent shall pay $12.
    """
  expect where_prices_rise(terms) == ["clause 1(a)(i)", "clause 1(b)(i)(A)", "clause 1(b)(ii)"]
}

test "a number before (a) is its clause's number, and a change to it is a renumbering" {
  (start, named) = each(("3.2 (a)", "3.2"), ("3.2(a)", "3.2(a)"))
  terms = "3.1 Goods are sold.\n{start} Buyer pays $10.\n(b) Seller pays $11."
  expect where_prices_rise(terms) == ["clause {named}", "clause 3.2(b)"]
  expect heard(terms, terms.replace("3.2", "3.3"))
    == ["The former clause {named} is now numbered “{named.replace("3.2", "3.3")}”."]
}

test "a sub-clause that repeats its clause's number is named by both" {
  terms = """
    2. Term.
    401(k) contributions are $10.
    3(a) Buyer pays $11.
    (b) Seller pays $12.
    4.2(a) Agent pays $13.
    4.2(b) Lender pays:
    (i) a fee of $14.
    """
  expect where_prices_rise(terms) == [
    "paragraph 2 of clause 2",
    "clause 3(a)",
    "clause 3(b)",
    "clause 4.2(a)",
    "clause 4.2(b)(i)",
  ]
}

test "a clause whose heading sounds like a date or an amount keeps its number" {
  terms = "3.1 Rent\n3.2 Annual Fee\n(a) It is $10.\n3.3 Third Party Rights\n(a) They cost $11."
  expect where_prices_rise(terms) == ["clause 3.2(a)", "clause 3.3(a)"]
}

test "an (i) on the line of (h) is Roman" {
  terms = """
    4. Fees
    (h) Freight. (i) Buyer pays:
    (A) by rail, $10;
    (ii) Seller pays $11.
    (i) Storage costs $12.
    """
  expect where_prices_rise(terms) == ["clause 4(h)(i)(A)", "clause 4(h)(ii)", "clause 4(i)"]
}

test "a label in the middle of a sentence leaves the path alone" {
  expect where_prices_rise("5. If Seller (a) is late or (b) fails, it pays:\n(i) a fee of $10.")
    == ["clause 5(i)"]
}
