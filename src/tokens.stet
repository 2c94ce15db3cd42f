// The words and symbols on one line of a script.
import scan

// A quoted word is never a keyword, and `$n` means nothing in it.
pub type Token = bare(Text) | quoted(Text) | symbol(Text)

pub data BadScript { line: Size, message: Text }

const symbols: List<Text> = ["+=", "-=", "!=", "<=", ">=", "=", "<", ">", ",", "|"]
const blank = ascii_set(" \t")

pub type Tokens { pub readonly line: Size, rest: Deque<Token> }

pub fn Tokens.new(line: Size, text: Str) -> Tokens {
  var scanner = scan.new(text), rest = Deque<Token>()
  loop {
    may_be_comment = not scanner.eat_while(blank).is_empty() or rest.is_empty()
    if scanner.is_at_end() or (may_be_comment and scanner.eat("#")) { return Tokens { line, rest } }
    if scanner.eat("#") {
      message = "use quotes if the # is part of a word, or a space before it if it's a comment"
      fail BadScript { line, message }
    } else if scanner.eat("\"") {
      word = read_quoted(edit scanner) else fail BadScript { line, message: "a quote isn't closed" }
      rest.push_back(:quoted(word))
    } else if symbol_at(text[scanner.offset()..]) is some(symbol) {
      _ = scanner.eat(symbol)
      rest.push_back(:symbol(symbol))
    } else {
      start = scanner.offset()
      while not ends_word(text[scanner.offset()..]) { _ = scanner.next() }
      rest.push_back(:bare(scanner.text_since(start)))
    }
  }
}

fn symbol_at(text: Str) -> Text? {
  copy try symbols.first_where(symbol => text.starts_with(symbol))
}

fn ends_word(rest: Str) -> Bool {
  rest.is_empty() or rest[0] is ' ' | '\t' | '"' | '#' or symbol_at(rest) is not none
}

// As in CSV, a quote inside quotes is written twice.
fn read_quoted(edit scanner: scan.Scanner) -> Text? {
  var word = ""
  loop {
    word.add(scanner.eat_until('"'))
    if not scanner.eat("\"") { return none }
    if not scanner.eat("\"") { return word }
    word.push('"')
  }
}

pub fn Token.text(self) -> Str {
  match self {
    :bare(text) | :quoted(text) | :symbol(text) => text
  }
}

pub fn Tokens.is_empty(self) -> Bool { @rest.is_empty() }

pub fn Tokens.is_at(self, keyword: Str) -> Bool {
  @rest.first() is some(token) and token is not :quoted(_) and token.text() == keyword
}

// Consumes the next token if it's this keyword or symbol.
pub fn Tokens.eat(edit self, keyword: Str) -> Bool {
  if not @is_at(keyword) { return false }
  @rest.pop_front()
  true
}

// `what` describes the word, for the message if there isn't one.
pub fn Tokens.word(edit self, what: Str) -> Token {
  if @rest.first() is none | some(:symbol(_)) { fail @expected(what) }
  @rest.pop_front() else panic("it has a first token")
}

pub fn Tokens.number(edit self, least: Int) -> Int {
  claim if succeeds { result >= least }

  if @rest.first() is some(:bare(digits)) and digits.to_int() is some(number) and number >= least {
    @rest.pop_front()
    return number
  }

  fail @expected("a whole number from {least} up")
}

pub fn Tokens.finish(self) {
  if not @is_empty() { fail @expected("the end of the line") }
}

pub fn Tokens.expected(self, what: Str) -> BadScript {
  found = @rest.first() else return @problem("expected {what}")
  @problem("expected {what}, but found '{found.text()}'")
}

pub fn Tokens.problem(self, message: Str) -> BadScript { BadScript { line: @line, message } }
