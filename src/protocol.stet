// Parses a line into a request. README.md lists the commands.
import ./rejection { reject }
import ./units { Height, Mm, Name }

pub type Request = setup(Setup) | query(Query)

pub type Setup = | reference(name: Name, level: Height)

pub type Query = | references

pub fn parse(line: [u8]) -> Request {
  text = line.utf8() else fail reject(:unknown, "command")
  match text.words().list()[..] {
    ["REFERENCE", name, level] => :setup(:reference(parse_name(name), parse_height(level, name)))
    ["REFERENCES"] => :query(:references)
    [command, ..] if usage(command) is some(form) => fail reject(:usage, form)
    else => fail reject(:unknown, "command")
  }
}

table usage(command: Str) -> Str? {
  "REFERENCE"  => "REFERENCE name level"
  "REFERENCES" => "REFERENCES"
  else         => none
}

fn parse_name(word: Str) -> Name { Name.of(word) else fail reject(:bad, "name") }

fn parse_height(word: Str, point: Str) -> Height {
  if Mm.read(word) is some(mm) and Height.of(mm) is some(height) { return height }
  fail reject(:bad, "height of {point}")
}
