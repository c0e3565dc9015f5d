// The labels of each kind of list, in order.
fn label_lists() -> List<List<Text>> {
  alphabet = "a b c d e f g h i j k l m n o p q r s t u v w x y z"
  letters = "{alphabet} {alphabet.words().map(letter => letter.repeat(2)).join(" ")}"
  numerals = "i ii iii iv v vi vii viii ix x xi xii xiii xiv xv xvi xvii xviii xix xx xxi"
  all: List<Text> = [
    letters,
    numerals,
    letters.upper_ascii(),
    numerals.upper_ascii(),
    "1 2 3 4 5 6 7 8 9 10 11",
  ]
  all.map(list => list.words().map(label => copy label))
}

type Choice = Int where 0 <= it < 5
type Items = Int where 1 <= it <= 51

// Where a list's first label is, in relation to its parent's.
type Place = next_line | touching | spaced | after_heading

const clause_numbers: List<Text> = ["#.", "#)", "#", "Section #", "ARTICLE #:"]

// What follows the labels of each line. Those in it are only mentioned.
table Wording | text: Str {
  plain       | " Goods"
  listing     | " If Seller (a) fails, (i) stops or (1) sells, it pays:"
  citing      | " Goods go. See (A) and (I)."
  late        | " Goods go. Fees stay. (a) Tax. (i) Duty."
}

// How the line of a sub-clause begins: as "(ii)", as "3(b)(ii)" or as "Section 3(b)(ii)".
type Style = label_alone | whole | whole_with_heading

// What a drafter writes next: a list of a kind that isn't open, or more items of one that is.
type Step =
  | open_list(Choice, Place)
  | go_on(Choice, Items)
  | unlabeled_line
  | numbered_clause(Choice)
  | clause_without_heading(kind: Choice, item: Choice, has_dot: Bool)
  | cite_from_now(Style)

type Steps = List<Step> where it.size <= 40

// An open list, with the position of its latest item.
data Open { kind: Int, item: Int = 0 }

test "every sub-clause of an outline has the name that its drafter would cite" (
  steps: Steps,
  wording: Wording,
) {
  (text, names) = outline(steps, wording.text)
  expect read(text).map(clause => clause.name) == names
}

const letters_before_romans = "hi uv wx hhii wwxx HI UV WX HHII WWXX"

// The text that the steps write, and the name of each of its lines.
fn outline(steps: [Step], wording: Str) -> (Text, List<Text>) {
  lists = label_lists()
  var text = "1.1", names: List<Text> = ["clause 1.1"]
  var section = "1.1", section_start = 0, open = List<Open>()
  var citation = Style.label_alone

  // These are about the last line. A label that touches "3.2" or "3(b)" is part of its name.
  var ends_in_label = true, has_heading = false, ends_in_citation = true
  for step_number, step in steps {
    for _ in 0..if step is :go_on(_, count) { count } else { 1 } {
      var held = open.map(it => copy lists[it.kind][it.item])
      match step {
        :open_list(kind, _) => {
          if open.any(it => it.kind == kind) { break }
          open.push(Open { kind })
        }
        :go_on(kind, _) => {
          level =
            open.find_where(it => it.kind == kind and it.item + 1 < lists[kind].size) else break
          open.truncate(level + 1)
          open[level].item += 1
        }
        :unlabeled_line => {
          text.add("{wording}\nAnd so on. (a)")
          ends_in_label = false
          names.push("paragraph {names.size - section_start + 1} of clause {section}")
          break
        }
        :numbered_clause(style) => {
          section = "2.{names.size}"
          section_start = names.size
          open.clear()
          text.add("{wording}\n{clause_numbers[style].replace("#", section)}")
          ends_in_label = true
          has_heading = false
          ends_in_citation = clause_numbers[style] == "#"
          names.push("clause {section}")
          break
        }
        :clause_without_heading(kind, item, has_dot) => {
          section = "{step_number + 1}{if has_dot { ".0" } else { "" }}"
          section_start = names.size
          open = [Open { kind, item }]
          held.clear()
        }
        :cite_from_now(chosen) => {
          citation = chosen
          break
        }
      }

      path = open.map(it => copy lists[it.kind][it.item])
      label = path[path.size - 1]
      cited = "{section}({path.join(")(")})"

      if step is :open_list(_, place) and ends_in_label {
        match place {
          :touching => {
            text.add("({label})")
            if ends_in_citation { names[names.size - 1] = "clause {cited}" }
            break
          }
          :spaced => {
            text.add(" ({label})")
            ends_in_citation = false
            break
          }
          :after_heading if not has_heading => {
            text.add(" Fee of $1.50. ({label})")
            has_heading = true
            ends_in_citation = false
            break
          }
          :after_heading | :next_line => {}
        }
      }

      style: Style = if step is :clause_without_heading(_, _, _) { :whole } else { citation }

      // The rule reads this Roman numeral as a letter, as the next test shows, so the outline ends.
      if style is :label_alone
          and open[open.size - 1].kind is 1 | 3
          and held.any(it => letters_before_romans.words().has(it + label)) {
        return (text + wording, names)
      }

      text.add(match style {
        :label_alone => "{wording}\n({label})"
        :whole => "{wording}\n{cited}"
        :whole_with_heading => "{wording}\nSection {cited}"
      })

      ends_in_label = true
      has_heading = false
      ends_in_citation = style is not :label_alone
      names.push("clause {cited}")
    }
  }

  (text + wording, names)
}

// The name of the last of some sub-clauses of clause 1.
fn last_name(labels: Str) -> Text {
  text = "1. Terms" + labels.words().map(label => "\n({label}) goods").join("")
  found = read(text)
  found[found.size - 1].name
}

test last_name {
  "h i"       => "clause 1(i)"
  "h i ii"    => "clause 1(i)(ii)"
  "h 1 A i"   => "clause 1(i)"
  "g i"       => "clause 1(g)(i)"
  "h j i"     => "clause 1(j)(i)"
  "u iv v"    => "clause 1(v)"
  "w x"       => "clause 1(x)"
  "H i"       => "clause 1(H)(i)"
  "h I"       => "clause 1(h)(I)"
  "a H I"     => "clause 1(a)(I)"
  "a i A I 1" => "clause 1(a)(i)(A)(I)(1)"
  "z i A aa"  => "clause 1(aa)"
  "z aa i ii" => "clause 1(aa)(ii)"
  "z Z AA"    => "clause 1(z)(AA)"
  "y aa"      => "paragraph 3 of clause 1"
  "z bb"      => "paragraph 3 of clause 1"
  "z AA"      => "paragraph 3 of clause 1"
  "z aa aa"   => "paragraph 4 of clause 1"
  "a i ii jj" => "paragraph 5 of clause 1"
}

test "a path needs no numbered clause above it, and a letter can have a line to itself" {
  expect read("(a)\n(i) goods\n(b)\n(i) fees").map(clause => clause.name)
    == ["clause (a)", "clause (a)(i)", "clause (b)", "clause (b)(i)"]
}

test "a bracketed number before an amount is a sub-clause if it begins or continues a list" {
  text = "1. Fees\n(1) $500 now;\n(2) 30 days later:\n(A) rent, within\n(30) days;\n(B) tax."
  expect read(text)[1..].map(clause => clause.name)
    == ["clause 1(1)", "clause 1(2)", "clause 1(2)(A)", "paragraph 5 of clause 1", "clause 1(2)(B)"]
}

test "a text whose first numbered clause is like 1) keeps such lines as clauses" {
  expect read("(a) Recitals\n1) Goods. 1) Coal\n2. Price\n(1) Cash\n3) Law").map(it => it.name)
    == ["clause (a)", "clause 1", "clause 2", "clause 2(1)", "clause 3"]
}

test "a long word never joins a path, where it would be repeated in each name" {
  expect last_name("{each("0".repeat(30) + "1", "i".repeat(30))} a") == "clause 1(a)"
}

test "a long row of labels doesn't join a path either" {
  expect read("3{"(a)".repeat(100)} Rent\n(b) Tax").map(clause => clause.name)
    == ["clause 3(a)(a)(a)(a)(a)", "clause 3(a)(a)(a)(a)(b)"]
}

// The name of a line "(II)" under the given ones, which shows the path that they left.
fn name_under(lines: Str) -> Text {
  found = read("1. Terms\n{lines}\n(II) goods").map(clause => clause.name)
  found[found.size - 1]
}

test name_under {
  "2. (a)"                              => "clause 2(a)(II)"
  "2.1(a)"                              => "clause 2.1(a)(II)"
  "Section 2.1 (a)"                     => "clause 2.1(a)(II)"
  "2.1 (a) if late"                     => "clause 2.1(a)(II)"
  "2. (a)(i) Fees. (A)(1) Rent"         => "clause 2(a)(i)(A)(1)(II)"
  "(H)(I) Rent\n(a) Cash"               => "clause 1(H)(II)"
  "(1) $500 Fee. (a) Rent"              => "clause 1(1)(a)(II)"
  "2. (b) Rent"                         => "clause 2(II)"
  "2. (b)(i) Rent"                      => "clause 2(II)"
  "2. Fees. (ii) Rent"                  => "clause 2(II)"
  "(b) Fees. (a) Rent"                  => "clause 1(b)(II)"
  "2. Fees: (a) Rent"                   => "clause 2(II)"
  "2. U.S. Fees. (a) Rent"              => "clause 2(II)"
  "2. Fees. (a) Rent. (i) Cash"         => "clause 2(a)(II)"
  "(30) days. (a) Rent"                 => "clause 1(II)"
  "2.5 (two and a half) percent"        => "clause 1(II)"
  "Section 2.1(a) applies."             => "clause 1(II)"
  "Section 2.1(a)(i) applies."          => "clause 1(II)"
  "99(b) if late"                       => "clause 99(b)(II)"
  "100(b) Rent"                         => "clause 1(II)"
  "100.1(b) Rent"                       => "clause 100.1(b)(II)"
  "2.1 (b) Rent"                        => "clause 2.1(II)"
  "5.1 (b) Rent"                        => "clause 1(II)"
  "2(b) (i) Rent"                       => "clause 2(b)(i)(II)"
  "2(b) (ii) Rent"                      => "clause 2(b)(II)"
  "Section 1(b) Rent"                   => "clause 1(b)(II)"
  "Section 1(b) applies."               => "clause 1(II)"
  "Section 83(b) Election"              => "clause 1(II)"
  "2. Fees. 1) Rent"                    => "clause 2(1)(II)"
  "2. Fees (see cl. 1) are due"         => "clause 2(II)"
  "2.1) Rent"                           => "clause 2.1(II)"
  "1(z) Rent\n1(aa) Tax"                => "clause 1(aa)(II)"
  "1(z) Rent\n1(aa) Tax\n1(aa)(i) Duty" => "clause 1(aa)(i)(II)"
  "1(z) Rent\n2(aa) Tax"                => "clause 1(z)(II)"
  "1(z) Rent\n1(z)(aa) Tax"             => "clause 1(z)(II)"
  "1(1)(z) Rent\n1(2)(aa) Tax"          => "clause 1(2)(II)"
}
