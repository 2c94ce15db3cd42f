test "symbols need no spaces, and quotes hide them" {
  expect Tokens(1, `in-stock-=-1,é="a ""b"" # =" # note`).rest.into_list() == [
    :bare("in-stock"),
    :symbol("-="),
    :bare("-1"),
    :symbol(","),
    :bare("é"),
    :symbol("="),
    :quoted(`a "b" # =`),
  ]
  expect Tokens(4, `name = "open`) fails BadScript { line: 4, .. }
}

table Piece | text: Str {
  word      | "é1"
  symbol    | "-="
  quotation | `"a #b#"`
  space     | " "
  tab       | "\t"
  hash      | "#"
}

fn without_spacing(text: Str) -> Text { text.replace(" ", "").replace("\t", "").replace("\"", "") }

test "a line is read right up to its comment, or else refused for a # that starts none" (
  pieces: List<Piece>,
) {
  line = pieces.map(piece => piece.text).join("")
  before = pieces[..pieces.find(:hash) else pieces.size]
  if before.size < pieces.size and before.last() is some(:word | :symbol | :quotation) {
    expect Tokens(7, line) fails BadScript { line: 7, .. }
  } else {
    words = Tokens(7, line).rest.map(token => copy token.text())
    expect without_spacing(words.join(""))
      == without_spacing(before.map(piece => piece.text).join(""))
  }
}
