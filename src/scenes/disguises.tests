// Drafts that have a disguised word.
import server/scenarios
import ../main { with_server }
import ./steps { open, preview, release, release_revision, save_draft, sign_up }

test "a draft with a disguised word can be saved, but not previewed or released" with scenarios {
  with_server(() => {
    (ann, bo) = (sign_up("ann"), sign_up("bo"))
    sale = open(ann, bo)
    since = scenarios.checkpoint()
    for latest in 0..2 {
      for (written, quoted) in [
        ("S\u{435}ller", "“S\u{435}ller”"),
        ("Net\u{200b}Price", "“Net(invisible character)Price”"),
        ("Net\u{3164}Price", "“Net(invisible character)Price”"),
      ] {
        saved =
          save_draft(ann, sale, "1. Seller ships.\n2. Seller insures.\n3. {written} pays tax.")
        expect saved.status() == 200
        for reply in [preview(ann, sale), release_revision(ann, sale, saved.int_at("revision"))] {
          expect reply.status() == 422 and reply.text_at("error") == "disguised"
          expect reply.text_at("message").starts_with("clause 3, {quoted}: is disguised")
        }

        expect bo.get(sale).int_at("latest") == latest
      }

      honest = "{latest}. Продавец ships 5 μg of TNFα to the Café of Sel\u{ad}ler."
      expect release(ann, sale, honest).status() == 201 and preview(ann, sale).status() == 200
    }

    expect not since.was_logged("Price")
  })
}

// What a character can be to a reader, with some of each.
table Glyph   | examples: Str {
  latin       | "a Z é ß ｅ 𝐒"
  cyrillic    | "\u{435} \u{421} ж \u{456} \u{501}"
  greek_twin  | "\u{3bf} \u{3cc} \u{391} \u{39f} \u{3a7} \u{3aa} \u{3f9}"
  other_greek | "α μ µ Ω Δ Σ"
  digit       | "5"
  accent      | "\u{301} \u{308}"
  invisible   | "\u{200b} \u{3164} \u{2060} \u{feff} \u{202e} \u{fe0f} \u{1} \u{7f} \u{2800}"
  soft_hyphen | "\u{ad}"
  gap         | "- / \u{a0} 卖"
}

type Spelling = List<(Glyph, u8)> where it.size <= 6
type Spellings = List<Spelling> where it.size <= 20

// README.md's two rules on disguised words, tried on every stretch of the characters.
fn has_disguise(glyphs: [Glyph]) -> Bool {
  for end in 0..glyphs.size {
    for start in 0..end {
      (ends, inside) = ([glyphs[start], glyphs[end]], glyphs[start + 1..end])
      is_mixed = ends.has(:latin) and ends.any(it => it is :cyrillic | :greek_twin)
      is_parted = ends == [:latin, :latin]
        and inside.has(:invisible)
        and inside.all(it => it is :invisible | :soft_hyphen | :accent)
      if is_parted or (is_mixed and not inside.has(:gap)) { return true }
    }
  }

  false
}

test "a draft is refused just when it has a disguised word" (spellings: Spellings) with scenarios {
  with_server(() => {
    (ann, bo) = (sign_up("ann"), sign_up("bo"))
    sale = open(ann, bo)
    for at, spelling in spellings {
      var written = ""
      for (glyph, pick) in spelling {
        examples = glyph.examples.split(' ').list()
        written.add(examples[pick % examples.size])
      }

      for (frame, around) in [("#", Glyph.gap), ("Net#Price", :latin)] {
        glyphs = List.filled(1, around) + spelling.map(it => it.0) + [around]
        status = if has_disguise(glyphs) { 422 } else { 201 }
        reply = release(ann, sale, "1. Lot {at}\n(a) The {frame.replace("#", written)} is due.")
        expect reply.status() == status and (preview(ann, sale).status() == 422) == (status == 422)
        expect status == 201 or reply.text_at("message").starts_with("clause 1(a), ")
      }
    }
  })
}
