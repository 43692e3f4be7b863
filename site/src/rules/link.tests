import ./layout { drawn, with_holes }

const zoe = Design {
  name: "<b>Zoë & 100% #1?</b>",
  layout: drawn(["##..", "D_..", "...."], back: ["##H."]),
}

// A well-formed link to a town that needn't keep the limits. The rest of its back is meadow.
pub fn forged_link(name: Str, front: [Text], fuel: u8, back: [Text] = []) -> Text {
  symbols = with_holes(front.join(""))
  behind = with_holes(back.join("")).pad_end(symbols.size, fill: '.')
  header = [u8(front[0].size), u8(front.size), fuel, u8(name.size)]
  sealed(concat([header, symbols, behind, name]))
}

test "a link that has been shared goes on opening" {
  shared = "BAMDFiAgLi5EXy4uLi4uLiAgSC4uLi4uLi4uLjxiPlpvw6sgJiAxMDAlICMxPzwvYj46a8d50c2"
  expect write_link(zoe) == shared and read_link(shared) == zoe
}

test "the largest town makes a short link, of characters that need no escapes" {
  largest = Design {
    name: "🚚".repeat(24),
    layout: drawn(
      ["D_^hH.tcf", "mks~#....", ".........", "........#"],
      back: ["~skmfct.H"],
      fuel: 10,
    ),
  }

  link = write_link(largest)
  expect read_link(link) == largest and link.size < 250
  expect link.bytes.all(c => c is 'a'..='z' | 'A'..='Z' | '0'..='9' | '-' | '_')
}

test "a link that's cut or changed anywhere is damaged" {
  link = write_link(zoe)
  for at in 0..link.size {
    other = if link[at] == 'A' { "B" } else { "A" }
    for damaged in [
      Text(link[..at]),
      Text(link[at + 1..]),
      link[..at] + link[at + 1..],
      link[..at] + other + link[at + 1..],
      link[..at] + "ë",
    ] {
      expect read_link(damaged) fails :damaged
    }
  }
}

test "a well-formed link to a town that breaks a limit says which" {
  expect read_link(forged_link("Hill", ["D.h", "..."], 3)) succeeds
  expect read_link(forged_link("Hill", ["D.h", "D.."], 3)) fails :refused(:many_depots)
  expect read_link(forged_link("Hill", ["_.h", "..."], 3)) fails :refused(:no_depot)
  expect read_link(forged_link("Hill", ["D.h", "..."], 3, back: ["D.."])) fails :refused(
    :depot_on_back
  )
  expect read_link(forged_link("Hill", List.filled(2, each("D.........", "Dh")), 3)) fails :refused(
    :bad_columns
  )
  expect read_link(forged_link("Hill", List.filled(each(1, 5), "D.h"), 3)) fails :refused(:bad_rows)
  expect read_link(forged_link("Hill", ["D.h", "..."], each(2, 11))) fails :refused(:bad_fuel)
  expect read_link(forged_link("a".repeat(25), ["D.h", "..."], 3)) fails :long_name
}

test "a hole through one side only, or an unknown square, is damage" {
  expect read_link(forged_link("Hill", [each("D#h", "D?h"), "..."], 3)) fails :damaged
}

test "no bytes make the reader panic" (bytes: List<u8>) {
  _ = read_link(sealed(bytes)) catch _ { return }
}
